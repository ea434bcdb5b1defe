import ./calendar { day_at }
import ./diary { Diary, Entry, visit_at }
import ./placing { Placing }

fn advice_at(now: Int, entries: List<Entry>) -> Text {
  for_now(Diary { seed: 2, now, entries }.replay())
}

const second_patch = Entry { at: 0, move: :toggle(:dunes) }

test "a newcomer is led to open a second patch, and then to begin" {
  expect advice_at(0, []).ends_with("Open a second feeding patch, and press Begin.")
  expect advice_at(0, [second_patch]).ends_with("Now press Begin.")
  expect advice_at(day_at(1, "07:00"), [])
    == "Both parents are digging in one patch. Open a second."
}

test "a worn patch is pointed out" {
  expect advice_at(day_at(5, "05:00"), [second_patch])
    .starts_with("The parents have worn out the sheep walk.")
}

test "a chick that has gone quiet is pointed out, but not just after a visit" {
  var diary = Diary { seed: 2, now: day_at(11, "05:00"), entries: [second_patch] }
  expect about_visits(diary.replay()) is some(advice) and advice.contains("has gone quiet")

  diary.entries += visit_at(day_at(10, "05:00"), Placing {})
  expect about_visits(diary.replay()) is none
}
