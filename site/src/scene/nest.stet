// The nest, as it looks through the telescope. The parents land on the left, which is the front.
import ../rules/choice { Place }
import ../rules/parent { Parent }
import ../rules/sighting { Sighting }
import ../state/game
import ./chough { Grub }
import ./nestling { Nestling }

const rim_y = 262
const stone_height = 60

live chicks = sighting.chicks(game.season)
live feeder = sighting.feeder(game.season)
live behind_stone = @chicks.first_where(chick => chick.stone_for > 0)

live description = if @behind_stone is some(chick) {
  "The nest, through a telescope. {chick.stone_report()}"
} else {
  "The nest, through a telescope"
}

live caption = if @feeder is some(parent) {
  "A parent has {parent.patch.count_grubs(parent.grubs)} to give."
} else if game.season.rope != :stowed {
  "The parents won't come while you're on the rope."
} else {
  "The chicks are waiting."
}

fn x_of(place: Place) -> Int { 280 + 112 * place }

// A chick behind the stone stands just tall enough for its bill to clear it, even when it droops.
fn y_of(chick: Sighting) -> F64 {
  if chick.stone_for == 0 { return F64(rim_y) }
  (F64(rim_y - stone_height) + 26.0 * nestling.size_of(chick)).round()
}

pub view Nest() {
  <figure class="nest" class.wet={game.season.weather() == :wet}>
    <svg viewBox="0 0 700 320" role="img" aria-label={@description}>
      <Cave/>
      if @behind_stone is none { <Stone/> }
      if @feeder is some(parent) { <Feeder parent={parent}/> }
      for chick in @chicks {
        <g
          class="place {chick.name.name}"
          style.transform="translate({x_of(chick.place)}px, {y_of(chick)}px)"
        >
          <Nestling chick={chick} is_mealtime={@feeder is not none}/>
        </g>
      }
      if @behind_stone is some(chick) {
        <Stone/>
        <text class="stone-count" text-anchor="middle">
          <tspan class="figure" x={x_of(3)} y={rim_y - 34}>"{chick.stone_for} "</tspan>
          <tspan x={x_of(3)} y={rim_y - 17}>
            if chick.stone_for == 1 { "feeding left" } else { "feedings left" }
          </tspan>
        </text>
      }
      <Twigs/>
      <text class="front" x="190" y="300">"front of the nest"</text>
      for chick in @chicks { <NameTag chick={chick}/> }
      for chick in @chicks {
        if game.season.last_fed == chick.name { <Morsel chick={chick} key={chick.grubs}/> }
      }
    </svg>
    <figcaption>{@caption}</figcaption>
  </figure>
}

view Cave() {
  <defs>
    <linearGradient id="cave-light">
      <stop offset="0.1" stop-color="#d8c6a6"/>
      <stop offset="1" stop-color="#85776c"/>
    </linearGradient>
  </defs>
  <rect class="outside" width="700" height="320"/>
  <rect y="170" width="200" height="150" fill="#4f9db0"/>
  <path fill="url(#cave-light)" d="M 110 0 L 136 60 L 122 110 L 150 170 L 134 320 H 700 V 0 Z"/>
  <path
    class="cracks"
    d="M 250 50 l 18 44 l -12 36 M 268 94 l 60 -8 l 40 14 M 470 40 l -10 50 l 30 30 l 70 -6 M 600 60 l 14 60"
  />
  <path
    fill="#54494a"
    d="M 0 0 H 700 V 320 H 676 L 684 190 L 664 110 L 620 52 L 520 34 L 430 48 L 330 36 L 220 50 L 120 42 L 50 52 L 0 40 Z"
  />
  <path fill="#6f625b" d="M 0 232 L 40 216 H 170 L 214 240 L 240 280 H 700 V 320 H 0 Z"/>
  <path fill="#93857a" d="M 0 232 L 40 216 H 170 L 190 227 L 60 230 L 0 244 Z"/>
  <ellipse cx="448" cy="256" rx="232" ry="24" fill="#e6dcc6"/>
}

// The last chick is drawn in front of the stone, unless it has been put behind it.
view Stone() {
  <g class="stone" transform="translate({x_of(3)} {rim_y - stone_height})">
    <path class="rock" d="M -62 68 L -64 34 L -54 10 L -32 0 H 30 L 54 8 L 64 32 L 62 68 Z"/>
    <path class="facet" d="M -64 34 L -54 10 L -32 0 H 30 L -28 6 L -48 16 Z"/>
  </g>
}

view Feeder(parent: Parent) {
  <g class="feeder">
    <g transform="translate(108 220)">
      for index in 0..parent.grubs {
        <g
          class="carried"
          transform="translate({106 - 5 * index} {-88 - 2 * index}) rotate({65 + 14 * index}) scale({1.3 * chough.grub_size(parent.patch)})"
        >
          <Grub/>
        </g>
      }
      <chough.Standing/>
    </g>
  </g>
}

// The near side of the nest, which is heather stems with a lining of wool.
view Twigs() {
  <path fill="#4a3323" d="M 208 250 Q 448 282 688 250 Q 690 300 650 320 H 246 Q 206 300 208 250 Z"/>
  for index in 0..24 {
    <ellipse
      class="wool"
      cx={222 + index * 20}
      cy={266 - (index - 11) * (index - 12) / 10 + index % 2 * 2}
      rx="15"
      ry="7"
    />
  }
  for index in 0..54 {
    x = 196 + index * 79 % 440
    y = 272 + index * 17 % 44
    <path
      class="twig"
      class.pale={index % 3 == 0}
      d="M {x} {y} q 30 {index % 5 * 3} 62 {index * 7 % 21 - 12}"
    />
  }
}

view NameTag(chick: Sighting) {
  <g
    class="place tag"
    class.held={chick.is_held}
    style.transform="translate({x_of(chick.place)}px, 294px)"
  >
    <rect x="-48" y="-13" width="96" height="26" rx="13"/>
    <circle cx="-34" r="5" style.stroke={chick.name.color}/>
    <text x="8" y="5">{chick.name.label}</text>
  </g>
}

// The latest grub, on its way from the parent's bill to a gape.
view Morsel(chick: Sighting) {
  <g
    class="morsel"
    style.--x="{x_of(chick.place)}px"
    style.--y="{y_of(chick) - 90.0 * nestling.size_of(chick)}px"
  >
    <g class="arc"><g transform="scale(1.7)"><Grub/></g></g>
  </g>
}
