import browser
import worker
import ./engine
import ./inking
import ./portrait { Scene, pixels_across, pixels_down }
import ./toy

pub view FingerCanvas() {
  <canvas
    class="finger"
    width={pixels_across}
    height={pixels_down}
    role="img"
    aria-label="A giant fingertip"
    on.mount={await keep_painted(element)}
  ></canvas>
}

// Painting is the slowest job, so a worker does it, and only when something has changed.
fn keep_painted(canvas: HTMLCanvasElement) {
  pen = canvas.get_context("2d") else return
  var studio = await worker.keep(() => engine.new_painter()) else panic("the painter didn't load")

  // Once the fingertip shows, the toy needs no connection.
  await until inking.is_ready
  image = ImageData(pixels_across, pixels_down)
  var painted: Scene? = none
  loop {
    scene = toy.scene()
    if painted == scene {
      _ = await Window.next_frame()
      continue
    }

    pixels = await studio.run(painter => engine.paint(painter, scene))
    image.data.update((edit bytes) => bytes.copy_from(pixels))
    pen.put_image_data(image, 0, 0)
    painted = scene
  }
}
