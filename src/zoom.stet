// The steps between reading the dialogue and seeing the whole play at once.
import ./band { Scale }

pub type Zoom = dialogue | chart(Scale) | whole_play

// In each of these, `fit` is the smallest scale at which the whole play fits on the screen.
pub fn Zoom.scale(self, fit: Scale) -> Scale {
  if self is :chart(scale) { min(scale, fit) } else { fit }
}

pub fn Zoom.further(self, fit: Scale) -> Zoom {
  current = if self is :dialogue { 0 } else { @scale(fit) }
  if steps_below(fit).first_where(step => step > current) is some(step) {
    :chart(step)
  } else {
    :whole_play
  }
}

pub fn Zoom.closer(self, fit: Scale) -> Zoom {
  if self is not :dialogue and steps_below(@scale(fit)).last() is some(step) {
    :chart(step)
  } else {
    :dialogue
  }
}

// Returns 1, 2, 5, 10, 20, 50 and so on.
fn steps_below(limit: Scale) -> List<Scale> {
  var steps = List<Scale>(), decade = 1
  while decade < limit {
    for factor in [1, 2, 5] {
      if decade * factor < limit { steps.push(decade * factor) }
    }

    decade *= 10
  }

  steps
}

test "zooming out and back in takes the same steps" {
  steps: List<Zoom> = [:dialogue, :chart(1), :chart(2), :chart(5), :chart(10), :whole_play]
  for at in 1..steps.size {
    expect steps[at - 1].further(20) == steps[at] and steps[at].closer(20) == steps[at - 1]
  }

  expect Zoom.whole_play.further(20) == :whole_play and Zoom.dialogue.closer(20) == :dialogue
}

test "a play that fits at one word to a column has one chart" {
  expect Zoom.dialogue.further(1) == :whole_play and Zoom.chart(5).closer(1) == :dialogue
}
