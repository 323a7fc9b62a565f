// The best picture so far, whichever method found it.
//
// Until one holds still, it's the drawing with the mender's repairs. The mender works on it in
// place, since a second picture of a large canvas would take much memory.
import ./area { Area, Point }
import ./drawing { Drawing }
import ./picture { Picture }
import ./score { Score }

pub type Best {
  pub readonly picture: Picture,
  pub readonly score: Score = Score {},
  pub readonly is_still: Bool = false,
  pub readonly offers_taken: Int = 0,
}

pub fn Best.new(drawing: Drawing) -> Best { Best { picture: Picture.of(drawing) } }

fn Best.is_beaten_by(self, score: Score) -> Bool { not @is_still or score < @score }

// Takes the changes of a picture that holds still, if that's better.
pub fn Best.offer(edit self, drawing: Drawing, changes: [Point]) {
  if not @is_beaten_by(drawing.score_of(changes)) { return }
  @replace(drawing, drawing.canvas(), changes)
  (@is_still, @offers_taken) = (true, @offers_taken + 1)
}

// The same, for a picture with this score. It may be of just a part of the canvas.
pub fn Best.offer_picture(edit self, drawing: Drawing, picture: Picture, score: Score) {
  if not @is_beaten_by(score) { return }
  if picture.canvas != @picture.canvas { return @offer(drawing, picture.changes(drawing)) }
  self = Best { picture, score, is_still: true, offers_taken: @offers_taken + 1 }
}

// Puts these changes in place of those that are in the window.
pub fn Best.replace(edit self, drawing: Drawing, window: Area, changes: [Point]) {
  @score = @score.plus(drawing.score_of(changes)).minus(@picture.score_in(drawing, window))
  @picture.replace(drawing, window, changes)
}

pub fn Best.mark_still(edit self) { @is_still = true }
