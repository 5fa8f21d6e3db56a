import ../session

pub view GuideSwitch() {
  <label>
    <input
      type="checkbox"
      role="switch"
      checked={session.wants_guide}
      on.change={session.choose_guide(checked)}
    />
    "Show the guide"
  </label>
}
