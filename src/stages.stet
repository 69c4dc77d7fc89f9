// The stages that the user can't change, by their positions in the plan. The others are open.
pub data FixedStages { positions: List<Int> = [] }

pub fn FixedStages.has(self, stage: Int) -> Bool {
  claim result == any position in @positions { position == stage }

  @positions.has(stage)
}

pub fn FixedStages.is_empty(self) -> Bool {
  claim result == (@positions.size == 0)

  @positions.is_empty()
}
