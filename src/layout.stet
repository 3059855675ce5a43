// Breaks a boundary into sections, wherever the ground or the existing fence changes.
import ./boundaries { Boundary }
import ./fences { place_fences }
import ./geometry { Segment }
import ./register { Register }
import ./runs { Placed, Run, first_listed, index_at }
import ./sections { OldFence, Section, Side, append, length_of }
import ./spans
import ./strangers
import ./survey { Survey }
import ./terrain { Terrain }
import ./village { Fence, Village }

// What's on the ground along every edge.
pub type Layout {
  survey: read Survey,
  terrain: Terrain,
  fences: List<Fence>,
  runs: Placed,
  credits_earlier_work: Bool,
}

pub fn Layout.new(village: Village, survey: Survey) -> Layout {
  layout = Layout {
    survey,
    terrain: Terrain(village.terrain, village.rules.tolerance),
    fences: village.fences,
    runs: place_fences(survey, village.fences.map(fence => fence.line)),
    credits_earlier_work: village.rules.credit_earlier_work,
  }

  if layout.credits_earlier_work {
    strangers.check_none(:fence, layout.runs, village.fences.map(fence => fence.paid_by), survey)
  }

  layout
}

pub fn Layout.sections(self, boundary: Boundary, register: Register) -> List<Section> {
  claim if succeeds {
    length_of(result) == boundary.edges.sum(edge => edge.length())
  }

  claim if succeeds { result.all(section => section.is_free()) }

  var row = List<Section>()
  for edge in boundary.edges { @append_edge(edit row, edge, boundary, register) }

  row
}

// The parts of an edge that zones narrowly miss.
pub fn Layout.misses_along(self, edge: Segment) -> List<Run> {
  @terrain.misses_along(@survey.with_legs(edge))
}

fn Layout.append_edge(
  self,
  edit row: List<Section>,
  edge: Segment,
  boundary: Boundary,
  register: Register,
) {
  claim if succeeds { length_of(row) == length_of(old row) + edge.length() }
  claim if (old row).all(section => section.is_free()) { row.all(section => section.is_free()) }

  zones = @terrain.zones_along(@survey.with_legs(edge))
  standing = first_listed(@runs.get(edge) else [])
  for part in spans.whole(edge).cut_by((zones + standing).map(run => run.span)) {
    ground = @terrain.ground_at(zones, part.from)
    fence = index_at(standing, part.from).map(index => @old_fence(index, boundary, register))
    append(edit row, Section { length: part.length(), ground, fence })
  }
}

fn Layout.old_fence(self, index: Size, boundary: Boundary, register: Register) -> OldFence {
  fence = @fences[index]
  OldFence {
    standard: register.standard(fence.standard),
    damage: fence.damage_percent,
    urgency: fence.urgency,
    paid_by: @side_to_credit(index, boundary),
  }
}

fn Layout.side_to_credit(self, index: Size, boundary: Boundary) -> Side? {
  if not @credits_earlier_work { return none }
  payer = try @fences[index].paid_by
  if payer == boundary.left { return :left }
  if payer == boundary.right { return :right }
  none
}
