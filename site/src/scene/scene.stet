// The picture of a park.
import ../puzzle { Weather }
import ../visit { Visit }
import ./board { Board }
import ./geometry { Frame }
import ./grounds { Backdrop, Footpath, Plot }

pub view Scene(visit: Visit, weather: Weather, frame: Frame, selected: Int, on.select: Int) {
  live posts = visit.park.layout.posts

  <svg
    class="scene weather-{weather.name}"
    viewBox="0 0 {frame.width} {frame.height}"
    role="group"
    aria-label="The park"
  >
    <g aria-hidden="true">
      <Backdrop frame={frame}/>
      for at, (a, b) in visit.park.layout.paths key at {
        <Footpath from={frame.foot(@posts[a])} to={frame.foot(@posts[b])}/>
      }
      for sign, post in @posts key sign { <Plot ground={post.ground} at={frame.foot(post)}/> }
    </g>
    for sign, post in @posts key sign {
      <Board
        sign={sign}
        post={post}
        corner={frame.corner(post)}
        words={visit.hung[sign]}
        violations={visit.violations(sign)}
        is_selected={sign == selected}
        on.select={on.select(sign)}
      />
    }
  </svg>
}
