// Where the table of depths and flows is entered.
import fields
import icons { Icon }
import extra/data_table
import ../notebook
import ../rules/measures { Depth, Flow, Hundredths, Thousandths, Units }
import ../rules/rating { Contradicts, Point }
import ../words
import ./depth_field { has_third_decimal, text_of }
import ./paste_dialog { PasteDialog }

data Row { depth: Depth, flow: Flow }
pub Row is fields.Fields

pub view RatingCard() {
  var is_pasting = false
  live units = notebook.notes.units

  <section class="card stack rating">
    <hgroup>
      <h2>"Depth to flow"</h2>
      <p>"Enter this outlet's table. Between rows, flow follows a straight line."</p>
    </hgroup>
    <label>
      "The table's units"
      <select value={@units} on.change={notebook.revise(it => it.units = value)}>
        for choice in Units.all {
          <option value={choice.name}>"{choice.depth} and {choice.flow}"</option>
        }
      </select>
    </label>
    <PointTable points={notebook.notes.rating.points} units={@units}/>
    <NewPoint units={@units}/>
    <button class="ghost" on.click={@is_pasting = true}>
      <Icon name={icons.clipboard_paste}/>
      "Paste a whole table"
    </button>
    if @is_pasting { <PasteDialog on.close={@is_pasting = false}/> }
  </section>
}

view PointTable(points: [Point], units: Units) {
  live columns = [
    data_table.column("depth", "Depth", sortable: false),
    data_table.column("flow", "Flow", sortable: false),
    data_table.actions_column("Remove"),
  ]
  live rows = points.map(point => Row { depth: point.depth, flow: point.flow })
  live table = data_table.table(@rows, row => "{row.depth}", @columns, is_paged: false)

  <data_table.Table
    table={@table}
    label="Flow table"
    cards={false}
    empty="No rows yet. Add at least two."
    style.max-height="32rem"
  >
    view cell(row, field) {
      depth = "{words.depth(row.depth)} {units.depth}"
      match field {
        "depth" => "{depth}"
        "flow" => "{words.flow(row.flow)} {units.flow}"
        else => <button
          class="ghost icon small"
          aria-label="Remove {depth}"
          on.click={notebook.revise(it => it.rating.remove(row.depth))}
        >
          <Icon name={icons.x}/>
        </button>
      }
    }
  </data_table.Table>
}

view NewPoint(units: Units) {
  // A tied field gives just none for an entry that isn't a number, so its text is kept beside it.
  var depth: Hundredths? = none
  var depth_text = ""
  var flow: Thousandths? = none
  var problem = ""
  var rows_added = 0

  fn add() {
    typed_depth = Depth.of(@depth else return) else {
      @problem = words.depth_range
      return
    }

    typed_flow = Flow.of(@flow else return) else {
      @problem = words.flow_range
      return
    }

    point = Point { depth: typed_depth, flow: typed_flow }
    notebook.revise(it => it.rating.put(point)) catch Contradicts(e) {
      @problem = "Deeper water can't flow less, and the table has {words.flow(e.other.flow)} "
        + "{units.flow} at {words.depth(e.other.depth)} {units.depth}."
      return
    }

    (@depth, @depth_text, @flow, @problem) = (none, "", none, "")
    @rows_added += 1
    Window.focus("new-depth")
  }

  // A fresh form for each row isn't marked as incomplete.
  <form key={@rows_added} class="fields" on.submit={add()}>
    <label>
      "Depth ({units.depth})"
      <input
        id="new-depth"
        inputmode="decimal"
        autocomplete="off"
        required
        value={edit @depth}
        on.input={@depth_text = text_of(event.handle)}
      />
    </label>
    <label>
      "Flow ({units.flow})"
      <input inputmode="decimal" autocomplete="off" required value={edit @flow}/>
    </label>
    <button>
      if notebook.notes.rating.points.any(point => point.depth == @depth) {
        "Replace row"
      } else {
        "Add row"
      }
    </button>
  </form>
  if @depth is none and has_third_decimal(@depth_text) {
    <p class="alert danger" role="alert">{words.too_many_decimals}</p>
  }
  if not @problem.is_empty() { <p class="alert danger" role="alert">{@problem}</p> }
}
