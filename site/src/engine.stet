// The work that's done for every cell or pixel. The page runs this module as Wasm.
import ./fingertip { Fingertip }
import ./portrait { Painter, Scene }

export fn advanced(take fingertip: Fingertip, steps: Size) -> Fingertip {
  fingertip.advance(steps)
  fingertip
}

export fn new_painter() -> Painter { Painter() }

export fn paint(painter: Painter, scene: Scene) -> List<u8> { painter.paint(scene) }
