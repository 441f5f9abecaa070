// Small pictures of parts, in the color of their plastic.
import ../rules/parts { Color, Shape }

// A part with no color is drawn as bare steel.
pub view PartPicture(shape: Shape, color: Color? = none) {
  <svg class="part-picture" viewBox="0 0 32 32" aria-hidden="true">
    <path d={outline(shape)} fill={color?.hex else "#dfe4ea"}/>
  </svg>
}

table outline(shape: Shape) -> Literal {
  :body  => "M3 23C3 13 9 7 16 7s13 6 13 16q0 2-2 2H5q-2 0-2-2ZM9 16q1-4 5-5"
  :head  => "M9 9h14q3 0 3 3v13q0 3-3 3H9q-3 0-3-3V12q0-3 3-3ZM14 9V4h4v5M10 16a2 2 0 1 0 4 0a2 2 0 1 0-4 0ZM18 16a2 2 0 1 0 4 0a2 2 0 1 0-4 0ZM12 23h8"
  :beak  => "M5 9q9 0 13 4q6 1 10 1q1 4-5 5q-3 5-18 5q-3-7 0-15ZM9 18q7 2 14 1"
  :wing  => "M3 15q2-8 12-7q7 1 14-1q0 6-4 8q-1 4-5 5q-3 5-9 4q-8-1-8-9ZM25 15h-8M20 20h-6"
  :foot  => "M13 4h6v7l9 13q-4 4-8 1q-4 4-8 0q-4 3-8-1l9-13ZM12 25l2-8M20 25l-2-8"
  :leg   => "M9 3h9v18h5q4 0 4 4v4H7v-6l2-2ZM9 9h9M9 15h9"
  :arm   => "M12 3h8v13q6 2 6 8q0 4-3 5l-2-3q1-5-5-5t-5 5l-2 3q-3-1-3-5q0-6 6-8ZM12 9h8"
  :eye   => "M5 16a11 11 0 1 0 22 0a11 11 0 1 0-22 0ZM13 18a5 5 0 1 0 10 0a5 5 0 1 0-10 0Z"
  :tail  => "M3 24q8 1 9-7q2-12 11-12q6 1 6 7q-1 4-4 3q1-6-3-6q-4 1-5 9q-2 11-14 10Z"
  :wheel => "M3 16a13 13 0 1 0 26 0a13 13 0 1 0-26 0ZM9 16a7 7 0 1 0 14 0a7 7 0 1 0-14 0ZM13 16a3 3 0 1 0 6 0a3 3 0 1 0-6 0Z"
  :axle  => "M2 11h5v3h18v-3h5v10h-5v-3H7v3H2Z"
  :gear  => "M14 3h4l.7 3.4 2.2.9 2.9-1.9 2.8 2.8-1.9 2.9.9 2.2L29 14v4l-3.4.7-.9 2.2 1.9 2.9-2.8 2.8-2.9-1.9-2.2.9L18 29h-4l-.7-3.4-2.2-.9-2.9 1.9-2.8-2.8 1.9-2.9-.9-2.2L3 18v-4l3.4-.7.9-2.2-1.9-2.9 2.8-2.8 2.9 1.9 2.2-.9ZM12.5 16a3.5 3.5 0 1 0 7 0a3.5 3.5 0 1 0-7 0Z"
  :key   => "M14 29V15a7 7 0 1 1 2-7a7 7 0 1 1 2 7v14ZM6.5 10a2.5 2.5 0 1 0 5 0a2.5 2.5 0 1 0-5 0ZM20.5 10a2.5 2.5 0 1 0 5 0a2.5 2.5 0 1 0-5 0Z"
  :plate => "M7 5h18q3 0 3 3v16q0 3-3 3H7q-3 0-3-3V8q0-3 3-3ZM10 10h12v6H10ZM10 21h3M19 21h3"
}
