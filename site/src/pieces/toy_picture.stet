// A picture of a windup toy, painted in the colors of its own parts.
import ../rules/parts { Color, Item, Shape }
import ../rules/toys { Figure, Toy }
import ../studio

// A layer takes the color of the toy's first part of that shape. `fixed` is for details that are
// painted on, such as a pupil.
type Paint = like(Shape) | fixed(Color)
data Layer { paint: Paint, outline: Literal }

pub view ToyPicture(toy: Toy, is_wound: Bool = false) {
  <FigurePicture figure={toy.figure} items={toy.recipe.keys()} is_wound={is_wound}/>
}

pub view FigurePicture(figure: Figure, items: [Item], is_wound: Bool = false) {
  <svg
    class="toy-picture {figure.name}"
    class.wound={is_wound}
    viewBox="0 0 120 100"
    aria-hidden="true"
  >
    <ellipse class="shadow" cx="62" cy="94" rx="40" ry="4"/>
    <g class="toy">
      <g class="key-mount">
        <path class="key" d={key_outline} fill={color_of(:like(:key), items).hex}/>
      </g>
      for at, layer in layers(figure) key at {
        <path d={layer.outline} fill={color_of(layer.paint, items).hex}/>
      }
    </g>
  </svg>
}

fn color_of(paint: Paint, items: [Item]) -> Color {
  match paint {
    :fixed(color) => color
    :like(shape) => {
      alike = items.first_where(item => studio.book.parts.get(item.part)?.shape == shape)
      alike?.color else items.first()?.color else :gray
    }
  }
}

// The key points left from the origin, and the style sheet moves it to each figure's back.
const key_outline: Literal = "M6-2H-12a8 8 0 1 0-8 2a8 8 0 1 0 8 2H6ZM-21.5-8a2.5 2.5 0 1 0 5 0a2.5 2.5 0 1 0-5 0ZM-21.5 8a2.5 2.5 0 1 0 5 0a2.5 2.5 0 1 0-5 0Z"

fn layer(shape: Shape, outline: Literal) -> Layer { Layer { paint: :like(shape), outline } }

fn detail(color: Color, outline: Literal) -> Layer { Layer { paint: :fixed(color), outline } }

// From the back to the front.
fn layers(figure: Figure) -> List<Layer> {
  match figure {
    :duck => [
      layer(:foot, "M48 78h6v8l10 4q1 3-2 3H46ZM68 78h6v8l11 4q1 3-2 3H66Z"),
      layer(:beak, "M92 24q8 3 18 1q2 5-4 7q-2 6-15 4Z"),
      layer(:body, "M18 44q12 8 26 5q12-3 22-4a19 19 0 1 1 23-1q9 8 8 18q-3 21-37 21q-38 0-42-39Z"),
      layer(:wing, "M38 58q12 2 22-2q14-2 14 8q-2 10-16 10q-16-1-20-16Z"),
      detail(:black, "M80 23a2.5 3 0 1 0 5 0a2.5 3 0 1 0-5 0Z"),
    ]
    :robot => [
      layer(:leg, "M47 72h11v21H42v-6l5-2ZM66 72h11v13l5 2v6H66Z"),
      layer(
        :arm,
        "M43 42h-7q-4 0-4 4v18q-4 3-2 9h4v-4h4v4h4q2-6-2-9V50h3ZM81 42h7q4 0 4 4v18q4 3 2 9h-4v-4h-4v4h-4q-2-6 2-9V50h-3Z",
      ),
      layer(:plate, "M47 38h30q4 0 4 4v28q0 4-4 4H47q-4 0-4-4V42q0-4 4-4Z"),
      layer(
        :head,
        "M51 13h9V8a3.5 3.5 0 1 1 4 0v5h9q5 0 5 5v15q0 5-5 5H51q-5 0-5-5V18q0-5 5-5ZM56 32h12",
      ),
      layer(:eye, "M50 22a5 5 0 1 0 10 0a5 5 0 1 0-10 0ZM64 22a5 5 0 1 0 10 0a5 5 0 1 0-10 0Z"),
      detail(:black, "M55 22a1 1 0 1 0 2 0a1 1 0 1 0-2 0ZM69 22a1 1 0 1 0 2 0a1 1 0 1 0-2 0Z"),
      layer(:gear, "M51 45h22v13H51ZM62 58l5-8M53 66h4M60 66h4M67 66h4"),
    ]
    :frog => [
      layer(
        :body,
        "M28 74q0-32 36-36q2-14 13-14q9 0 11 12q20 5 20 19q0 14-18 19q-8 12-34 12q-28 0-28-12ZM84 56q12 5 23-1",
      ),
      layer(
        :leg,
        "M30 72q2-16 18-15q16 3 10 22l-4 7l12 3q2 4-2 4H36q-4-2 0-6q-7-5-6-15ZM78 72h7l2 14l10 3q2 4-2 4H80Z",
      ),
      layer(:eye, "M69 35a7.5 7.5 0 1 0 15 0a7.5 7.5 0 1 0-15 0Z"),
      detail(:black, "M76 35a2.5 2.5 0 1 0 5 0a2.5 2.5 0 1 0-5 0Z"),
    ]
    :car => [
      detail(:white, "M50 46a11 11 0 1 1 22 0v8H50ZM63 42h9"),
      layer(:body, "M24 36h8l10 15h10q6 6 18 0h10q30 4 34 18q0 9-8 9H30q-6 0-6-6Z"),
      detail(:white, "M60 66a6 6 0 1 0 12 0a6 6 0 1 0-12 0ZM65 64l2-1v6"),
      layer(
        :wheel,
        "M28 79a14 14 0 1 0 28 0a14 14 0 1 0-28 0ZM80 81a12 12 0 1 0 24 0a12 12 0 1 0-24 0Z",
      ),
      detail(:gray, "M37 79a5 5 0 1 0 10 0a5 5 0 1 0-10 0ZM88 81a4 4 0 1 0 8 0a4 4 0 1 0-8 0Z"),
    ]
    :mouse => [
      layer(:tail, "M30 80Q6 82 6 62q0-12 8-16q3 1 2 3q-6 4-5 13q1 14 19 12Z"),
      layer(:wheel, "M38 85a8 8 0 1 0 16 0a8 8 0 1 0-16 0ZM74 85a8 8 0 1 0 16 0a8 8 0 1 0-16 0Z"),
      layer(:body, "M26 80q0-38 34-38q28 0 52 34q2 8-8 8H30q-4 0-4-4Z"),
      layer(:body, "M66 45a12 12 0 1 0 24 0a12 12 0 1 0-24 0Z"),
      layer(:tail, "M72 45a6 6 0 1 0 12 0a6 6 0 1 0-12 0ZM108 77a4 4 0 1 0 8 0a4 4 0 1 0-8 0Z"),
      layer(:eye, "M87 66a5 5 0 1 0 10 0a5 5 0 1 0-10 0Z"),
      detail(:black, "M92 66a1.2 1.2 0 1 0 2.4 0a1.2 1.2 0 1 0-2.4 0Z"),
    ]
    :box => [
      layer(:tail, "M56 54l12-4l-12-4l12-4l-6-4"),
      layer(:head, "M48 26a14 14 0 1 0 28 0a14 14 0 1 0-28 0ZM56 30q6 6 12 0M57 22v2M67 22v2"),
      layer(:body, "M40 54h44q3 0 3 3v33q0 3-3 3H40q-3 0-3-3V57q0-3 3-3ZM87 54l16-18l4 3l-17 19Z"),
      detail(:white, "M62 62l3.5 7l7.5 1l-5.5 5.5l1.5 7.5l-7-4l-7 4l1.5-7.5L51 70l7.5-1Z"),
    ]
  }
}
