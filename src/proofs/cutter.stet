// What the cutter keeps true as it works.
part of cutter

// The step that the lot's stroke i is.
spec fn Lot.step(self, i: Int) -> Step {
  (source, first) = @sources.get(@owners.get(i) else 0)
    else return Step { slot: 0, stretch: 0, number: 0 }
  source.step(i - first)
}

spec fn Lot.has(self, step: Step) -> Bool {
  any i in 0..max_points { @batch.joins(i) and @step(i) == step }
}

// Whether each stroke is the step that its source says, and runs on from the one before.
spec fn Lot.is_sound(self, course: Course) -> Bool {
  every i in 0..max_points {
    if @batch.joins(i) {
      @owners[i] < @sources.size
        and @owners[i + 1] == @owners[i]
        and @batch.is_step(i, course, @step(i))
    }
  }
}

spec fn Cutter.is_sound(self, pen: Pen, course: Course) -> Bool {
  @lot.is_sound(course) and are_needed(pen, course, @allowed, @strip_rows)
}

// Whether the step has been filed, or is waiting in the lot.
spec fn Cutter.has_taken(self, pen: Pen, course: Course, step: Step) -> Bool {
  @lot.has(step) or is_found(pen, course, @allowed, @strip_rows, step)
}

spec fn are_needed(pen: Pen, course: Course, cuts: [Cut], strip_rows: Int) -> Bool {
  every cut in cuts { all_reach(pen, course, cut.piece, cut.strip, strip_rows) }
}

spec fn has_cut(cuts: [Cut], strip: Int, step: Step) -> Bool {
  any at in 0..cuts.size { cuts[at].strip == strip and cuts[at].piece.has(step) }
}

// Whether the step is filed under every strip that needs it.
spec fn is_found(pen: Pen, course: Course, cuts: [Cut], strip_rows: Int, step: Step) -> Bool {
  every strip: Size {
    if is_needed(pen, course, step, strip, strip_rows) { has_cut(cuts, strip, step) }
  }
}

spec fn Reach.has(self, i: Count, strip: Int, strip_rows: Int) -> Bool {
  @tops[i] < (strip + 1) * strip_rows and strip * strip_rows < @bottoms[i]
}

spec fn Reach.is_right(self, i: Count, is_allowed: Bool, link: Link) -> Bool {
  if is_allowed {
    @tops[i] == link.bounds().top and @bottoms[i] == link.bounds().bottom
  } else {
    @bottoms[i] == 0
  }
}

// Whether it has the rows of all the lot's strokes that are in the open, and of no stroke that
// isn't in the lot.
spec fn Reach.is_of(self, pen: Pen, course: Course, lot: Lot) -> Bool {
  every i in 0..max_points {
    link = course.stroke(pen, lot.step(i))
    is_open = lot.batch.joins(i) and pen.is_in_the_open(link, course.band.layer)
    (lot.batch.joins(i) and @is_right(i, true, link)) or (not is_open and @is_right(i, false, link))
  }
}

proof fn run_is_a_piece(lot: Lot, course: Course, start: Count, end: Count, piece: Piece) {
  require lot.is_sound(course), piece.step(0) == lot.step(start)
  require every i in start..end { lot.batch.joins(i) }
  claim every i in start..end { lot.step(i) == piece.step(i - start) }
}
