// What a sign has to say, and what it has to obey while saying it.
import ../layout { Layout }
import ../park { Park }
import ../speech { audience_text, rule_text }

pub view Brief(park: Park, sign: Int) {
  live post = park.layout.posts[sign]
  live order = park.orders[sign]

  <h2>
    <Number layout={park.layout} sign={sign}/>
    " The {@post.color.name} sign {@post.ground.place}"
  </h2>
  <dl class="brief">
    <dt>"Must mean"</dt>
    <dd id="order">
      <strong>{rule_text(@order.ban)}</strong>
      " on {audience_text(@order.audience)}"
    </dd>
    <dt>"Must obey"</dt>
    <dd>
      if not park.orders.any(duty => duty.audience.signs.has(sign)) { "no order at all" }
      <ul id="duties">
        for giver, duty in park.orders key giver {
          if not duty.audience.signs.has(sign) { continue }
          <li>
            <Number layout={park.layout} sign={giver}/>
            <span>
              " {rule_text(duty.ban)}"
              if duty.audience.topic is some(topic) { <em>", if it mentions {topic.name}"</em> }
            </span>
          </li>
        }
      </ul>
    </dd>
  </dl>
}

// A sign's number, in its paint.
pub view Number(layout: Layout, sign: Int) {
  <span class="disc paint-{layout.posts[sign].color.name}">"{sign + 1}"</span>
}
