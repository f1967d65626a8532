// Follows one ingredient or batch forward, to every dish that it reached.
import text_search
import widgets/combobox
import ../desk
import ../focus
import ../rules/causes { causes_of }
import ../rules/explain { Step, step_of }
import ../rules/flow { flow_from }
import ../rules/kitchen { Id }
import ./label_editor { LabelButton }
import ./map { FlowMap }
import ./summary { Causes, NothingYet }
import ./symbols { ConcernIcon }

live kitchen = desk.check.kitchen

// What was being followed may have gone with an old sheet.
live start: Id? = if focus.followed is some(id) and @kitchen.items.has(id) {
  id
} else if causes_of(desk.check).first() is some(cause) {
  cause.id
} else {
  @kitchen.items.keys().first()
}

pub view Trace() {
  if @start is some(id) { <Followed id={id}/> } else { <NothingYet/> }
}

view Followed(id: Id) {
  live step = step_of(@kitchen, id)
  live map = flow_from(@kitchen, id)
  live reached = @map.dishes_reached(desk.check)
  live note = if id is :ingredient(_) { @kitchen.items.get(id)?.detail else "" } else { "" }

  <div class="stack trace">
    <header class="masthead">
      <hgroup>
        <h1>
          "{@step.name} "
          if id is :batch(_) | :past(_) { "{@step.detail} " }
          if @reached == 0 {
            "reached no dish on the line"
          } else {
            "reached {@reached.with_noun("dish", "dishes")} on the line"
          }
        </h1>
        if not @note.is_empty() { <p>{@note}</p> }
      </hgroup>
      <div class="finder"><Finder/></div>
    </header>
    <Contents id={id}/>
    <FlowMap key={id} map={@map}/>
    <Causes most={12}/>
  </div>
}

view Contents(id: Id) {
  live findings = @kitchen.findings([id])

  <div class="row contents">
    <span class="eyebrow">"It brings"</span>
    for finding in @findings {
      <span class="concern"><ConcernIcon concern={finding.concern}/>{finding.concern.label}</span>
    }
    if @findings.is_empty() { <span>"No major allergens"</span> }

    // Following it for good keeps the map here, if a new label means that it's no longer a cause.
    if id is :ingredient(_) {
      <LabelButton key={id} id={id} label="Edit its label" on.click={focus.follow(id)}/>
    }
  </div>
}

view Finder() {
  var query = ""

  live everything = @kitchen.items.keys().map(id => step_of(@kitchen, id))
  live options =
    @everything.filter(step => text_search.contains("{step.name} {step.detail}", @query.trim()))

  fn pick(step: Step) {
    @query = ""
    focus.follow(step.id)
  }

  <combobox.Combobox
    aria-label="Follow an ingredient or a batch"
    placeholder="Follow an ingredient or a batch"
    mode={:auto_highlight}
    no_options="Nothing on the sheets has that name."
    text={@query}
    options={@options}
    on.input={@query = value}
    on.pick={pick(value)}
  >
    view row(step) { "{step.name} " <small class="muted">{step.detail}</small> }
  </combobox.Combobox>
}
