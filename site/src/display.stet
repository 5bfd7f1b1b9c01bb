// Whether there's a picture, and if not, how far the page has got toward one.

pub type Display =
  // The browser hasn't answered yet, or the GPU has just been lost and not yet asked for again.
  | seeking_gpu
  | no_gpu
  | blank
  // A first picture has to wait for its shaders, so it isn't there until the next frame comes.
  | drawing_first
  | showing(since: F64)

pub fn Display.has_gpu(self) -> Bool { self is not :seeking_gpu | :no_gpu }

pub fn Display.has_picture_at(self, time: F64) -> Bool { self is :showing(since) and since <= time }

// What it becomes when a frame is drawn at this time.
pub fn Display.after_frame(self, time: F64) -> Display {
  match self {
    :blank => :drawing_first
    :drawing_first => :showing(time)
    :seeking_gpu | :no_gpu | :showing(_) => self
  }
}
