// The frame of the middle steps: the decisions on one side, and what they lead to on the other.
import icons { Icon }
import ../rules/project { Step }
import ../state

pub view Workbench(title: Str, lead: Str, children: view(), preview: view(), next: view()) {
  <main class="workbench">
    <section class="decisions">
      <div class="scroller stack" tabindex="-1">
        <hgroup>
          <h1>{title}</h1>
          <p>{lead}</p>
        </hgroup>
        children()
      </div>
      <footer>
        <button class="ghost" on.click={state.go_to(Step.all[Int(state.step) - 1])}>
          <Icon name={icons.arrow_left}/>
          "Back"
        </button>
        next()
      </footer>
    </section>
    <div class="preview">preview()</div>
  </main>
}

pub view NextButton(step: Step, label: Str, disabled: Bool = false) {
  <button class="primary" disabled={disabled} on.click={state.go_to(step)}>
    {label}
    <Icon name={icons.arrow_right}/>
  </button>
}
