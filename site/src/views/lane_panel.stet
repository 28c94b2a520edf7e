// A panel whose rows are lanes, as the day's and each list's are.
import ./lane { HourAxis }

// `figures` heads the last column.
pub view LanePanel(id: HtmlName, title: Str, figures: Str, children: view(), ...section) {
  <section class="panel" id={id} aria-label={title} ...>
    <header class="track">
      <h2>{title}</h2><HourAxis/><span class="figures-title fine-print">{figures}</span>
    </header>
    children()
  </section>
}

// What a panel says in place of its rows.
pub view NoRows(children: view(), ...p) {<p class="no-rows" ...>children()</p>}

pub view PanelFooter(children: view(), ...footer) {<footer ...>children()</footer>}
