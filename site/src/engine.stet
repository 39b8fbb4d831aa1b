// The work that's done for every cell or pixel. The page runs this module as Wasm.
import ./fingertip { Fingertip }
import ./ink
import ./portrait { Painter, Scene }
import ./print { Print }

export fn advanced(take fingertip: Fingertip, steps: Size) -> Fingertip {
  claim identical(result, (old fingertip).after(steps))

  fingertip.advance(steps)
  fingertip
}

export fn new_painter() -> Painter { Painter() }

export fn paint(painter: Painter, scene: Scene) -> List<u8> { painter.paint(scene) }

export fn inked(print: Print, zoom: Size) -> List<u8> { ink.inked(print, zoom) }
