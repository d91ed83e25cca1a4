import ../design/warmth { hue, lightness, saturation }

// Gives the lines inside it the color of a band this long. It's a view and not a function, since a
// color has to be written in the attribute that it's for.
pub view Warm(length: F64, children: view(), ...g) {
  <g stroke="hsl({hue(length)} {saturation}% {lightness}%)" ...>children()</g>
}
