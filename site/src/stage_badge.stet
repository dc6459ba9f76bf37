import ../../share/claim_file { Stage }

pub view StageBadge(stage: Stage) {
  <span
    class="badge stage"
    class.warning={stage is :your_turn}
    class.primary={stage is :nothing_open}
    class.danger={stage is :void}
    class.success={stage is :closed}
  >
    {stage.title}
  </span>
}
