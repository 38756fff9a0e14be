// How far an interview has got, as it's shown.
import ../../share/plan { Stage }

pub table stage_label(stage: Stage) -> Str {
  :invited  => "Awaiting replies"
  :agreed   => "Ready to talk"
  :finished => "Finished"
  :declined => "Declined"
  :canceled => "Canceled"
  :lapsed   => "Lapsed"
}

pub view StageBadge(stage: Stage) {
  <span
    class="badge stage"
    class.warning={stage is :invited}
    class.primary={stage is :agreed}
    class.success={stage is :finished}
  >
    {stage_label(stage)}
  </span>
}
