// The Television Tower: a roadside wall of salvaged televisions that share one picture.
import ./stage { Stage }

view Page() {
  <main class="dark yard">
    <Stage/>
  </main>
}
