// A scene, in SVG.
import ../rules/paths
import ../scenes/goods
import ../scenes/paint { Mark }
import ../scenes/scene { Scene }
import ../scenes/stocking { SceneNumber }

// A thumbnail gives its scene's number, to keep the ids of its parts apart from the stage's.
pub view DrawnScene(scene: Scene, thumbnail: SceneNumber? = none) {
  live number: Int = thumbnail else 0

  <g aria-hidden="true" font-family="sans-serif" font-weight="bold" text-anchor="middle">
    <Marks marks={scene.backdrop()}/>
    for at, item in scene.items key at {
      path = paths.of_outline(item.outline())
      <clipPath id="item-{@number}-{at}"><path d={path}/></clipPath>
      <g class="item" clip-path="url(#item-{@number}-{at})">
        <g transform="translate({item.x} {item.y}) rotate({item.degrees}) scale({item.scale})">
          <Marks marks={goods.marks(item.product, item.hue)}/>
        </g>
        <path d={path} fill="none" stroke="#0005" stroke-width="3"/>
      </g>
    }
  </g>
}

view Marks(marks: List<Mark>) {
  for at, mark in marks key at {
    paint.Color { hue, saturation, lightness, opacity } = mark.color
    match mark.figure {
      :shape(path) => <path d={path} fill="hsl({hue} {saturation}% {lightness}% / {opacity})"/>
      :word(text, baseline, size) => <text
        y={baseline}
        font-size={size}
        fill="hsl({hue} {saturation}% {lightness}%)"
      >
        {text}
      </text>
    }
  }
}
