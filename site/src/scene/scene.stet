// The picture of a park.
import ../layout { Layout }
import ../puzzle { Weather }
import ./board { Board, Writing }
import ./faces { Face }
import ./gates { Gates, Visitors }
import ./geometry { Frame }
import ./grounds { Backdrop, Footpath, GroundPatch }
import ./inspector { Inspector }
import ./ribbons { Ribbons }

pub view Scene(
  layout: Layout,
  faces: List<Face>,
  is_open: Bool,
  weather: Weather,
  frame: Frame,
  selected: Int,
  on.select: Int,
) {
  live posts = layout.posts
  live foot = frame.foot(@posts[selected])
  live is_on_right = @foot.x > frame.width / 2.0

  <svg
    class="scene weather-{weather.name}"
    viewBox="0 0 {frame.width} {frame.height}"
    role="group"
    aria-label="The park"
  >
    <g aria-hidden="true">
      <Backdrop frame={frame}/>
      for at, (a, b) in layout.paths key at {
        <Footpath from={frame.foot(@posts[a])} to={frame.foot(@posts[b])}/>
      }
      for sign, post in @posts key sign {
        <GroundPatch ground={post.ground} at={frame.foot(post)}/>
      }
    </g>
    // Only the chosen sign's ribbons run in front of the boards, or there'd be too many to follow.
    for sign in 0..@posts.size if sign != selected {
      <Ribbons posts={@posts} face={faces[sign]} sign={sign} frame={frame} is_in_front={false}/>
    }
    for sign, post in @posts key sign {
      <Board
        sign={sign}
        post={post}
        corner={frame.corner(post)}
        face={faces[sign]}
        is_selected={sign == selected}
        on.select={on.select(sign)}
      />
    }
    <Ribbons
      key={selected}
      posts={@posts}
      face={faces[selected]}
      sign={selected}
      frame={frame}
      is_in_front={true}
    />
    for sign, post in @posts key sign {
      <Writing sign={sign} post={post} corner={frame.corner(post)} face={faces[sign]}/>
    }
    <Inspector
      at={@foot.plus(if @is_on_right { -116.0 } else { 116.0 }, 42.0)}
      faces_left={not @is_on_right}
      mood={if faces[selected].is_lawful { :pleased } else { :stern }}
    />
    <Gates frame={frame} is_open={is_open}/>
    <Visitors frame={frame} posts={@posts} are_admitted={is_open}/>
  </svg>
}
