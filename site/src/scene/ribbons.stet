// The tape that runs from each offending word to the number of the sign that it offends.
import ../layout { Post }
import ./board { badge, silhouette }
import ./faces { Face }
import ./geometry { Frame, Point }
import ./lettering { set_wording }

pub view Ribbons(posts: List<Post>, face: Face, sign: Int, frame: Frame, is_in_front: Bool) {
  live lettering = set_wording(face.words)

  // A ribbon in front is cut away where it crosses a board that it isn't tied to.
  if is_in_front {
    for offended in 0..posts.size {
      <clipPath id="ribbon-room-{offended + 1}">
        <path clip-rule="evenodd" d={room_between(sign, offended, posts, frame)}/>
      </clipPath>
    }
  }
  <g class="ribbons" class.in-front={is_in_front} aria-hidden="true">
    for violation in face.violations key (violation.at, violation.offended) {
      word = @lettering.words[violation.at]
      bow = frame.corner(posts[sign])
        .plus(word.x + word.width + 2.0, word.y - @lettering.font_size * 0.56)
      knot = frame.corner(posts[violation.offended]).plus(badge.x, badge.y)
      <path
        class="ribbon"
        pathLength="1"
        clip-path={if is_in_front { "url(#ribbon-room-{violation.offended + 1})" }}
        d={slack_line(bow, knot, violation.at)}
      />
    }
  </g>
}

// The whole picture, with a hole for each board but these two.
fn room_between(sign: Int, offended: Int, posts: [Post], frame: Frame) -> Text {
  var outline = "M0 0H{frame.width}V{frame.height}H0Z"
  for other, post in posts {
    if other != sign and other != offended { outline.add(silhouette(frame.corner(post))) }
  }

  outline
}

// A longer ribbon sags further, and each word's sags a little differently so that they part. It
// stops at the rim of the number.
fn slack_line(from: Point, to: Point, at: Int) -> Text {
  length = from.distance(to)
  sag = length * (0.2 + 0.035 * F64(at % 4))
  bend = from.toward(to, length / 2.0).plus(0.0, if length < 250.0 { -sag * 2.0 } else { sag })
  "M{from.pair()}Q{bend.pair()} {to.toward(bend, 17.0).pair()}"
}
