// The workbench, where the chosen shell lies open.
import browser
import ./studio

pub var canvas: HTMLCanvasElement? = none

pub view Bench() {
  <section class="bench" aria-label="Workbench">
    <h1>"Pack a Sky Flower"</h1>
    <canvas id="bench" role="img" aria-label="The open shell" on.mount={@canvas = element}></canvas>
    <p class="contents">
      "{studio.design.shell.load.with_noun("piece", "pieces")} · mass {studio.design.shell.mass().with_commas()}"
    </p>
  </section>
}
