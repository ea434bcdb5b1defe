// How to play.
import widgets/dialog
import widgets/shortcuts
import ../keys
import ../rules/brood { stone_feedings }
import ../rules/flight { crossing_mark }
import ../rules/winding { hours_per_press }

pub view Help(on.close) {
  <dialog.Dialog class="help" aria-label="Help" on.close={on.close()}>
    <h2 tabindex="-1" autofocus>"Raising an uneven brood"</h2>
    <p>
      "Choughs (say “chuffs”) are red-billed crows that nest in sea cliffs. These four hatched two "
      "days apart. Their parents can't tell who is hungry, so each grub goes to whoever is loudest "
      "and nearest the front. Try to get all four to the stack or the headland on their first flight."
      " That takes {crossing_mark}% of the usual weight, which is marked on both charts."
    </p>
    <h3>"Open the patches"</h3>
    <p>
      "Two can be open at once, and opening a third closes one. A patch wears out as it's dug, and "
      "recovers while it rests. Big grubs bring the most food, but many small ones reach more chicks."
    </p>
    <h3>"Rope down now and then"</h3>
    <p>
      "It's the only way to learn a weight, and it lets you put one chick at the front and "
      "another behind the stone. But the parents stop work until you're back on top."
    </p>
    <h3>"Find the bluffer"</h3>
    <p>
      "A chick that's plump and loud has learned that noise pays. One that's thin and quiet is too "
      "tired to ask, and needs the front."
    </p>
    <h3>"Put it behind the stone"</h3>
    <p>
      "A chick behind the stone stays last for {stone_feedings} feedings, and its call counts for a "
      "third as much as one from the front. It still begs and tires. A bluffer can learn there that "
      "noise doesn't pay, but the wrong chick goes hungry. To free it early, put it in front or put "
      "another behind the stone."
    </p>
    <h3>"Take a second chance"</h3>
    <p>
      "Wind back takes the season back {hours_per_press} hours, not counting the night, and pauses it. "
      "Patches that you've opened or closed since then are put back, and the same moves bring the "
      "same luck. Press again to go further, as far as your latest weighing, so that you lose no "
      "dots. There's no winding forward, and no winding back on the last morning."
    </p>
    <shortcuts.Sheet class="wide-only keys" commands={keys.commands}/>
    <button class="primary" on.click={on.close()}>"Back to the cliff"</button>
  </dialog.Dialog>
}
