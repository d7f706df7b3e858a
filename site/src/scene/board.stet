// One sign, with tape on the words that break an order.
import ../layout { Post }
import ./faces { Face }
import ./geometry { Point, board_height, board_width, header_height, leg_height }
import ./lettering { SetWord, set_wording }

// The middle of a sign's number, from its board's corner.
pub const badge = Point { x: 24.0, y: 13.0 }

// A path round a board, its lower edge and the top of its number.
pub fn silhouette(corner: Point) -> Text {
  (across, down) = (board_width - 24.0, board_height - 20.0)
  "M{corner.plus(0.0, 12.0).pair()}a12 12 0 0 1 10-12a19 19 0 0 1 28 0h{across - 26.0}"
    + "a12 12 0 0 1 12 12v{down}a12 12 0 0 1-12 12h{-across}a12 12 0 0 1-12-12Z"
}

pub view Board(sign: Int, post: Post, corner: Point, face: Face, is_selected: Bool, on.select) {
  <g
    class="board paint-{post.color.name}"
    class.selected={is_selected}
    id="sign-{sign + 1}"
    transform="translate({corner.pair()})"
    role="button"
    tabindex="0"
    aria-label="Sign {sign + 1}"
    aria-description={describe(face)}
    aria-pressed={is_selected}
    on.click={on.select()}
    on.keydown.enter.prevent={on.select()}
    on.keydown.space.prevent={on.select()}
  >
    for leg, x in [76.0, board_width - 86.0] key leg {
      <rect class="leg" x={x} y={board_height - 4.0} width="10" height={leg_height + 6.0} rx="3"/>
    }
    <rect
      class="halo"
      x="-6"
      y="-6"
      width={board_width + 12.0}
      height={board_height + 12.0}
      rx="17"
    />
    <rect class="edge" y="4" width={board_width} height={board_height} rx="12"/>
    <rect class="frame" width={board_width} height={board_height} rx="12"/>
    <rect
      class="face"
      x="6"
      y={header_height}
      width={board_width - 12.0}
      height={board_height - header_height - 6.0}
      rx="7"
    />
    <circle class="number-disc" cx={badge.x} cy={badge.y} r="17"/>
    <text class="sign-number" x={badge.x} y={badge.y + 7.0}>"{sign + 1}"</text>
  </g>
}

// What's written on a board. It's drawn apart, so that ribbons can pass underneath.
pub view Writing(sign: Int, post: Post, corner: Point, face: Face) {
  live lettering = set_wording(face.words)

  <g
    class="writing paint-{post.color.name}"
    id="writing-{sign + 1}"
    transform="translate({corner.pair()})"
    aria-hidden="true"
  >
    <text class="paint-name" x="50" y="20.5">{post.color.name}</text>
    for at, word in @lettering.words key at {
      <Word
        word={word}
        size={@lettering.font_size}
        is_taped={face.violations.any(it => it.at == at)}
      />
    }
    if face.is_lawful { <Stamp/> }
  </g>
}

fn describe(face: Face) -> Text {
  "{face.words.join(" ")}. {face.violations.size.with_noun("violation", "violations")}."
}

// The tape is always drawn, so that it can be seen to fall off.
view Word(word: SetWord, size: F64, is_taped: Bool) {
  (half, end) = (size * 0.56, word.width + 3.0)

  <g class="word" class.taped={is_taped} transform="translate({word.x} {word.y})">
    <g class="tape">
      <rect x="-3" y={-half} width={end + 3.0} height={2.0 * half} rx="1.5"/>
      <path
        class="bow"
        transform="translate({end - 1.0} {-half}) rotate(24) scale({size / 28.0})"
        d="M0 0C-5-8-12-6-10-1S-4 2 0 0C5-8 12-6 10-1S4 2 0 0L5 9 7 6ZL-3 8-6 6Z"
      />
    </g>
    <text y={size * 0.36} font-size={size} textLength={word.width} lengthAdjust="spacingAndGlyphs">
      {word.text}
    </text>
  </g>
}

view Stamp() {
  <g transform="translate({board_width - 56.0} 12) rotate(6)">
    <g class="stamp">
      <rect x="-46" y="-15" width="92" height="30" rx="6"/>
      <rect class="rule" x="-42.5" y="-11.5" width="85" height="23" rx="3"/>
      <text y="5.5" textLength="70" lengthAdjust="spacingAndGlyphs">"LAWFUL"</text>
    </g>
  </g>
}
