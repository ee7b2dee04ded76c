// The picture of how a subject's knowledge has gone from member to member.
import viewport
import extra/zoomable { Zoomable }
import ../../src/knowledge { ShownStop }
import ./framing { Area }
import ./tree_layout { Cell }
import ./wording { initials, shortened, titled, two_lines }

// These are in the picture's own units, which are pixels when it's at full size.
const column_width = 184
const row_height = 132
const radius = 22
const margin = 24
const corner = 14

fn x_of(cell: Cell) -> Int { margin + cell.column * column_width + column_width / 2 }
fn y_of(cell: Cell) -> Int { margin + cell.row * row_height + radius + 12 }

pub view Diagram(stops: [ShownStop]) {
  live cells = tree_layout.arrange(stops.map(stop => stop.arrival?.from))
  live width = 2 * margin + column_width * (@cells.map(it => it.column + 1).max() else 1)
  live height = 2 * margin + row_height * (@cells.map(it => it.row + 1).max() else 1)

  live window = Area { width: F64(viewport.width), height: F64(viewport.height) }
  live framed = framing.fit(Area { width: F64(@width), height: F64(@height) }, @window)

  // A diagram that would be too small to read starts zoomed in on its newest stop.
  live newest = @cells.last() else Cell { column: 0, row: 0 }
  var zoom = @framed.zoom_to(F64(x_of(@newest)), F64(y_of(@newest)))

  canvas = @framed.canvas
  (left, top) = ((F64(@width) - canvas.width) / 2.0, (F64(@height) - canvas.height) / 2.0)

  <figure class="bed dark">
    <Zoomable label="How this knowledge has traveled" most={@framed.scale * 3.0} zoom={edit @zoom}>
      <svg class="diagram" viewBox="{left} {top} {canvas.width} {canvas.height}">
        for i, stop in stops key i {
          if stop.arrival is some(arrival) {
            <Arrow
              from={@cells[arrival.from]}
              to={@cells[i]}
              is_turn={arrival.lesson.was_their_turn}
            />
          }
        }
        for i, stop in stops key i { <StopMark stop={stop} cell={@cells[i]}/> }
      </svg>
    </Zoomable>
    <figcaption>
      <span>
        <span class="sample on-turn"></span>"Answered a question that was offered to them"
      </span>
      <span><span class="sample"></span>"Stepped in to help"</span>
      if @zoom.scale > 1.0 { <span>"Drag to see more"</span> }
    </figcaption>
  </figure>
}

view Arrow(from: Cell, to: Cell, is_turn: Bool) {
  (start, tip) = (x_of(from) + radius + 6, x_of(to) - radius - 6)
  (top, bottom) = (y_of(from), y_of(to))

  // A branch turns down halfway between the columns, where there are no labels.
  middle = x_of(from) + column_width / 2

  <g class="arrow" class.on-turn={is_turn}>
    if top == bottom {
      <path class="shaft" d="M{start} {top} H{tip - 8}"/>
    } else {
      <path
        class="shaft"
        d="M{middle - corner} {top} q{corner} 0 {corner} {corner} V{bottom - corner} q0 {corner} {corner} {corner} H{tip - 8}"
      />
    }
    <path class="head" d="M{tip} {bottom} l-10 -5.5 v11 z"/>
  </g>
}

view StopMark(stop: ShownStop, cell: Cell) {
  <g
    class="stop"
    class.mine={stop.member.is_me}
    class.source={stop.arrival is none}
    transform="translate({x_of(cell)} {y_of(cell)})"
  >
    <circle r={radius}/>
    <text class="initials" y="5" aria-hidden="true">{initials(stop.member.name)}</text>
    <text class="name" y="43">{shortened(titled(stop.member), 20)}</text>
    if stop.arrival?.lesson is some(lesson) {
      (first, second) = two_lines(lesson.title, 25)
      <a href="/questions/{lesson.question_id}" class.struck={lesson.is_taken_down}>
        <text class="lesson" y="61">{first}</text>
        <text class="lesson" y="77">{second}</text>
      </a>
    } else {
      <text class="lesson" y="61">"Knew it already"</text>
    }
  </g>
}
