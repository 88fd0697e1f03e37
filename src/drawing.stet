// One draw of the factors at a plan's anchors, in numbers of any precision.
import ./bridge { Motion }
import ./correlation { is_square }
import ./course { Course }
import ./factors { Constraint, Stop }
import ./plan { Plan }
import ./real { Real, Wide }

// The factors' moves at each pinning's tick, and each channel's weight on them.
pub data Drawing<N: Real> { loadings: List<List<N>>, moves: List<List<N>> }

// Draws the factors' motion about the trend, in F64s.
pub fn plain_drawing(plan: Plan, motion: Motion) -> Drawing<F64> {
  proved require motion.volatilities.size == plan.channel_count()

  claim result.is_of(plan)

  Drawing {
    loadings: motion.loadings,
    moves: factors.draw(plan.seed, plan.channel_count(), plan.trend.start, plan.stops),
  }
}

// Draws their motion about a course, in `Wide`s or `Triple`s.
internal fn finer_drawing<N: Real>(course: Course, loadings: [List<N>]) -> Drawing<N> {
  proved require is_square(loadings, course.plan.channel_count())

  claim result.is_of(course.plan)

  plan = course.plan
  stops = List.filled_by(plan.pinnings.size, i => {
    tick = plan.pinnings[i].tick
    constraints = plan.pinnings[i].met.map(pin => Constraint {
      direction: loadings[pin.channel],
      value: N.of_wide(course.move_to(i, pin.channel, pin.value)),
    })

    Stop { tick, constraints, is_centered: course.is_shared_knot(tick) }
  })

  Drawing {
    moves: factors.draw(plan.seed, plan.channel_count(), plan.trend.start, stops),
    loadings,
  }
}

// Returns every channel's value at each pinning's tick, given the course that it was drawn about.
internal fn Drawing.values(self, course: Course) -> List<List<Wide>> {
  proved require @is_of(course.plan)

  claim course.plan.fits(result)

  List.filled_by(@moves.size, i => List.filled_by(@loadings.size, channel => {
    course.value_after(i, channel, N.dot(@loadings[channel], @moves[i]).wide())
  }))
}

pub spec fn Drawing.is_of(self, plan: Plan) -> Bool {
  is_square(@loadings, plan.channel_count()) and plan.fits(@moves)
}
