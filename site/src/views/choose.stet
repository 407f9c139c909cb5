// The last stage, where the options are scored and one is chosen.
import browser
import icons { Icon }
import ../desk
import ../rules/group
import ../rules/options_csv
import ../this_tab
import ./favorites { Favorites }
import ./name_list { NameList, NewName }
import ./score_grid { ScoreGrid }
import ./standings { Standings }
import ./tipping { TippingPoints }

// This is outside the view, so that it outlasts a look at another stage.
var new_option = NewName {}

pub view Choose() {
  live names = desk.decision.priorities
  live options = desk.decision.options
  live gathered = group.gather(desk.decision)

  fn download() {
    text = options_csv.write(@names, @options, @gathered?.weights)
    Files.download(File([text], "options.csv"))
  }

  <div class="screen">
    <h1>{desk.title}</h1>
    <section class="card screen">
      <NameList kind={:option} names={desk.decision.option_names()} draft={edit @new_option}/>
    </section>
    if not @options.is_empty() {
      <section class="card screen">
        <header class="heading">
          <h2>"Scores"</h2>
          <button on.click={download()}><Icon name={icons.download}/>"Download CSV"</button>
        </header>
        if @names.is_empty() {
          <p class="muted">"There's nothing to score until Set up has some priorities."</p>
        } else {
          <p class="muted">
            "From 0 to 10, and higher is better. Leave a blank if you don't know yet."
            <span class="wide-only">
              " Enter goes to the next score, and ↑ and ↓ to another option."
            </span>
          </p>
          <ScoreGrid names={@names} options={@options}/>
        }
      </section>
      if @gathered is some(found) {
        <Standings names={@names} options={@options} by={found.weights}/>
        <Favorites options={@options} found={found}/>
        <TippingPoints names={@names} options={@options} by={found.weights}/>
      } else {
        <section class="card empty">
          <h2>"No totals yet"</h2>
          <p>"They appear with the weights, once a member's answers connect every priority."</p>
          <button class="primary" on.click={this_tab.go_to(:weigh)}>"Go on weighing"</button>
        </section>
      }
    }
  </div>
}
