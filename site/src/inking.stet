// Paints prints in one worker, which is kept for the whole visit. A new one would have to be
// downloaded, and by then the connection may have gone.
import browser
import worker
import ./engine
import ./grid { height, width }
import ./print { Print }

data Job { canvas: HTMLCanvasElement, print: Print, zoom: Size }

var jobs = List<Job>()
pub var is_ready = false

// Returns once the canvas is painted.
pub fn paint(canvas: HTMLCanvasElement, print: Print, zoom: Size) {
  @jobs.push(Job { canvas, print, zoom })
  on_exit(() => forget(canvas))
  await until not @jobs.any(job => job.canvas == canvas)
}

fn forget(canvas: HTMLCanvasElement) { @jobs.retain(job => job.canvas != canvas) }

task paint_jobs {
  // It has no value to keep.
  var inker = await worker.keep(() => 0) else panic("the inker didn't load")
  @is_ready = true
  loop {
    await until not @jobs.is_empty()
    Job { canvas, print, zoom } = copy @jobs[0]
    pixels = await inker.run(_ => engine.inked(print, zoom))
    if canvas.get_context("2d") is some(pen) {
      pen.put_image_data(ImageData(Uint8ClampedArray(pixels), width * zoom, height * zoom), 0, 0)
    }

    forget(canvas)
  }
}
