// The inspector, who stands by the chosen sign, and whose face is beside each verdict.
import ./geometry { Point }

pub table Mood | brows: Literal               | mouth: Literal {
  stern        | "M-9-6l6 2.5M9-6l-6 2.5"     | "M-3 13q3-2 6 0"
  puzzled      | "M-9-4h6M3-6q3-3 7-1"        | "M-1.5 13a1.5 1.5 0 1 0 3 0 1.5 1.5 0 1 0-3 0"
  pleased      | "M-9-5q3-2 6-1M9-5q-3-2-6-1" | "M-4.5 11.5q4.5 5 9 0"
}

pub view Inspector(at: Point, faces_left: Bool, mood: Mood) {
  <g id="inspector" style.transform="translate({at.x}px, {at.y}px)" aria-hidden="true">
    <g transform="scale({if faces_left { -1 } else { 1 }} 1)">
      <ellipse fill="#0003" rx="17" ry="4"/>
      <path stroke="#1b2238" stroke-width="6" stroke-linecap="round" d="M-5-16V-3M5-16V-3"/>
      <path class="uniform" d="M-14-12q-2-32 14-32t14 32z"/>
      <path class="buttons" d="M1-34v18"/>
      <circle class="reel" cx="-13" cy="-19" r="5.5"/>
      <g transform="rotate(12)">
        <rect
          fill="#fffaeb"
          stroke="#6d4a2c"
          stroke-width="2"
          x="3"
          y="-42"
          width="13"
          height="17"
          rx="1"
        />
        <circle class="skin" cx="8" cy="-25" r="3.5"/>
      </g>
      <g transform="translate(0 -52) scale(0.72)"><Head mood={mood}/></g>
    </g>
  </g>
}

pub view Portrait(mood: Mood) {
  <svg class="portrait" data-mood={mood.name} viewBox="-27 -29 54 54" aria-hidden="true">
    <path class="uniform" d="M-22 26q2-12 22-12t22 12z"/>
    <Head mood={mood}/>
  </svg>
}

view Head(mood: Mood) {
  <ellipse class="skin" cy="1" rx="17.5" ry="4"/>
  <ellipse class="skin" cy="1" rx="15" ry="16.5"/>
  <path class="uniform" d="M-15-9l-4-10q19-12 38 0l-4 10z"/>
  <path fill="#11162a" d="M-16-11h32l2 3h-36z"/>
  <circle fill="#efb92c" cy="-17" r="3.2"/>
  <circle fill="#24211c" cx="-5.5" r="1.6"/>
  <circle fill="#24211c" cx="5.5" r="1.6"/>
  <circle fill="none" stroke="#b8860b" cx="5.5" r="4.2"/>
  <path class="line" d={mood.brows}/>
  <path class="line" d={mood.mouth}/>
  <path fill="#6b5444" d="M0 5q-7-2-13 3 7 4 13 0 6 4 13 0-6-5-13-3z"/>
  <ellipse fill="#e39a7a" cy="3.5" rx="2.8" ry="2.4"/>
}
