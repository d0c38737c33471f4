// The map of how far the change has spread.
import ../rules/diagram { Diagram, Node, column_left, node_height, node_width }
import ../rules/trace { Id, Kind, Link }
import ./parts { arrow, shortfall }

const most_id_letters = 13

fn shortened(id: Str) -> Text {
  if id.char_count() <= most_id_letters { return id }
  letters = id.chars.list()
  "…{letters[letters.size - most_id_letters + 1..].map(letter => "{letter}").join("")}"
}

fn caption(node: Node) -> Text {
  note = if node.is_uncovered { ", {shortfall(node.status).lower_ascii()}" } else { "" }
  "{node.id}, {node.label}{note}"
}

pub view Reach(diagram: Diagram, current: Link? = none, on.pick: Id, ...svg) {
  <svg
    class="reach"
    viewBox="0 0 {diagram.width} {diagram.height}"
    role="group"
    aria-label="Map of the items and their links"
    ...
  >
    for kind in Kind.all {
      <text class="column" x={column_left(Int(kind)) + 2} y="18">{kind.plural}</text>
    }
    for edge in diagram.edges {
      <g
        class="edge {edge.flow.name}"
        class.dropped={edge.state == :dropped}
        class.current={current == edge.link}
        role="img"
        aria-label="{arrow(edge.link)}, {edge.flow.name.replace("_", " ")}"
      >
        <path class="line" d={edge.line}/>
        <path class="head" d={edge.head}/>
      </g>
    }
    for node in diagram.nodes {
      <g
        class="node {node.status.name}"
        class.current={current?.target == node.id}
        transform="translate({node.x} {node.y})"
        role="button"
        tabindex="0"
        aria-label={caption(node)}
        on.click={on.pick(node.id)}
        on.keydown.enter.prevent={on.pick(node.id)}
      >
        <rect width={node_width} height={node_height} rx="8"/>
        <text class="name" x="11" y="17">{shortened(node.id)}</text>
        <text class="standing" x="11" y="31">{node.label}</text>
        if node.is_uncovered { <Shortfall label={shortfall(node.status)}/> }
      </g>
    }
  </svg>
}

view Shortfall(label: Str) {
  <g class="untested" transform="translate({node_width - 68} -9)">
    <rect width="74" height="15" rx="7.5"/>
    <text x="37" y="11">{label}</text>
  </g>
}
