// One parent's round trip, from the nest to a patch and back.
import ./clifftop { Clifftop, Patch }
import ./weather { Weather }

// A parent that gets home while its mate is feeding waits on the ledge.
pub type Stage = flying_out | digging | flying_home | waiting | feeding

const digging_ticks = 4

// The chicks beg for a while before the first grub, and then the rest follow more quickly.
const choosing_ticks = 3
const ticks_per_grub = 2

// `grubs` are those in its beak. While it's feeding, `ticks_left` counts down to the next of them.
pub type Parent {
  pub readonly stage: Stage,
  pub readonly patch: Patch,
  pub readonly ticks_left: Size,
  pub readonly grubs: Size = 0,
}
  // A parent never comes home with nothing, and never leaves with a grub still in its beak.
  claim (@grubs == 0) == (@stage is :flying_out | :digging)
  claim @ticks_left <= match @stage {
    :flying_out | :flying_home => @patch.distance
    :digging => digging_ticks
    :waiting => 0
    :feeding => choosing_ticks
  }
  // A parent keeps its patch until its beak is empty, so its grubs stay the kind that it dug up.
  claim every method { @grubs == 0 or @patch == old @patch }

pub fn Parent.leaving_for(patch: Patch) -> Parent {
  Parent { stage: :flying_out, patch, ticks_left: patch.distance }
}

pub fn Parent.home_from(patch: Patch, grubs: Size) -> Parent {
  require grubs > 0

  Parent { stage: :waiting, patch, ticks_left: 0, grubs }
}

// Goes on with the trip for one tick, and returns how many grubs it dug up.
pub fn Parent.travel(edit self, edit clifftop: Clifftop, weather: Weather) -> Size {
  claim @grubs == old @grubs + result
  claim before Clifftop.dig(_, patch) { patch == old @patch }

  @ticks_left = max(@ticks_left - 1, 0)
  if @ticks_left > 0 { return 0 }
  match @stage {
    :flying_out => self = Parent { ..self, stage: :digging, ticks_left: digging_ticks }
    :digging => {
      grubs = clifftop.dig(@patch, weather)
      self = Parent { ..self, stage: :flying_home, ticks_left: @patch.distance, grubs }
      return grubs
    }
    :flying_home => @stage = :waiting
    :waiting | :feeding => {}
  }

  0
}

pub fn Parent.step_up_to_nest(edit self) {
  require @stage == :waiting

  @stage = :feeding
  @ticks_left = choosing_ticks
}

pub fn Parent.is_offering(self) -> Bool { @stage == :feeding and @ticks_left == 0 }

pub spec fn Parent.is_about_to_give(self) -> Bool { @stage == :feeding and @ticks_left <= 1 }

// Lets go of one grub. After the last, it leaves for `next_patch`.
pub fn Parent.give_grub(edit self, next_patch: Patch) {
  require @is_offering()
  claim @grubs == old @grubs - 1

  if @grubs == 1 {
    self = Parent.leaving_for(next_patch)
  } else {
    @grubs -= 1
    @ticks_left = ticks_per_grub
  }
}

// How many more ticks of work it needs to have grubs in its beak.
pub spec fn Parent.ticks_until_laden(self) -> Int {
  match @stage {
    :flying_out => max(@ticks_left, 1) + digging_ticks
    :digging => max(@ticks_left, 1)
    else => 0
  }
}

// How many more it needs to hand over a grub, if its mate isn't in the way.
pub spec fn Parent.ticks_until_giving(self) -> Int {
  match @stage {
    :flying_out | :digging => @ticks_until_laden() + @patch.distance + choosing_ticks
    :flying_home | :waiting => max(@ticks_left, 1) + choosing_ticks
    :feeding => max(@ticks_left, 1)
  }
}
