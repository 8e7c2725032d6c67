// A scene, in SVG.
import ../scenes/goods
import ../scenes/paint { Mark }
import ../scenes/scene { Scene }
import ./paths

// Each picture on the page needs its own `number`, which goes in the ids of its parts.
pub view Picture(scene: Scene, number: Int) {
  <g
    id="picture-{number}"
    aria-hidden="true"
    font-family="sans-serif"
    font-weight="bold"
    text-anchor="middle"
  >
    <Marks marks={scene.backdrop()}/>
    for at, item in scene.items key at {
      path = paths.of_outline(item.outline())
      <clipPath id="item-{number}-{at}"><path d={path}/></clipPath>
      <g class="item" clip-path="url(#item-{number}-{at})">
        <g transform="translate({item.x} {item.y}) rotate({item.degrees}) scale({item.scale})">
          <Marks marks={goods.marks(item.product, item.hue)}/>
        </g>
        <path d={path} fill="none" stroke="#0005" stroke-width="3"/>
      </g>
    }
  </g>
}

view Marks(marks: List<Mark>) {
  for at, mark in marks key at {
    paint.Color { hue, saturation, lightness, opacity } = mark.color
    match mark.figure {
      :shape(path) => <path d={path} fill="hsl({hue} {saturation}% {lightness}% / {opacity})"/>
      :word(text, baseline, size) => <text
        y={baseline}
        font-size={size}
        fill="hsl({hue} {saturation}% {lightness}%)"
      >
        {text}
      </text>
    }
  }
}
