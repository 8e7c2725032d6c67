import ./scenes/example
import ./views/picture { Picture }

view Page() {
  <main>
    <svg viewBox="0 0 960 600" role="img" aria-label="A shelf of goods">
      <Picture scene={example.first_scene()} number={0}/>
    </svg>
  </main>
}
