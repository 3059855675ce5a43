// What the clerk should check before sending out the statements. None of it changes any amount.
import ./gaps { Gap }
import ./near_misses { NearMiss }

pub data Warnings {
  gaps: List<Gap>,              // where plots nearly meet
  near_misses: List<NearMiss>,  // where a zone nearly covers a boundary
  owners_without_boundary: List<Text>,
  assignments_without_boundary: List<Int>,  // by their numbers, from 1
}
