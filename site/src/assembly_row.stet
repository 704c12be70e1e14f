// One of a car's assemblies, with those that were there before it, and its owner's buttons.
import calls
import locale
import widgets/dialog
import ../../src/cars { Marking, ShownCar, ShownSwap }
import ../../src/series { ListedSeries }
import ../../src/swaps
import ./car_dialogs { CorrectionDialog, SwapDialog }
import ./wording

pub view AssemblyRow(car: ShownCar, marking: Marking, all_series: List<ListedSeries>) {
  live earlier = car.swaps.filter(swap => swap.removed.assembly == marking.assembly).reversed()

  <li>
    <div>
      <strong>"{marking.assembly.label}: "</strong>
      <span class="serial">{wording.serial(marking)}</span>
      if not marking.stamp.note.is_blank() { <small>{marking.stamp.note}</small> }
      if not marking.stamp.is_known() {
        <small class="warning">
          "No {marking.assembly.name} advice can match until its series and number are known."
        </small>
      }
      for i, swap in @earlier key i { <small class="earlier">{history_line(swap)}</small> }
    </div>
    if car.is_mine {
      <OwnersButtons
        car={car}
        marking={marking}
        all_series={all_series}
        last_swap={@earlier.first()}
      />
    }
  </li>
}

fn history_line(swap: ShownSwap) -> Text {
  was: Text = if swap.removed.stamp.number is none {
    "one with no known number"
  } else {
    wording.serial(swap.removed)
  }

  if swap.date is some(date) { "Until {locale.date(date)}: {was}" } else { "Earlier: {was}" }
}

view OwnersButtons(
  car: ShownCar,
  marking: Marking,
  all_series: List<ListedSeries>,
  last_swap: ShownSwap?,
) {
  live name = marking.assembly.name
  live decision = calls.deciding_on(car)
  var is_correcting = false
  var is_swapping = false

  action undo_swap() {
    skip if running

    detail = "The {@name} that was there before goes back in, and this one is forgotten."
    if await dialog.confirm("Undo the last swap?", detail: detail, accept: "Undo it") {
      await Server.swaps.undo(@decision.seen, marking.assembly)
    }
  }

  <span class="row">
    if last_swap is not none {
      <button class="ghost small" aria-label="Undo the {@name} swap" on.click={undo_swap()}>
        "Undo swap"
      </button>
    }
    if marking.assembly is not :chassis {
      <button class="small" aria-label="Swap the {@name}" on.click={@is_swapping = true}>
        "Swap"
      </button>
    }
    verb = if marking.stamp.is_known() { "Correct" } else { "Fill in" }
    <button class="small" aria-label="{verb} the {@name} number" on.click={@is_correcting = true}>
      {verb}
    </button>
  </span>
  if @is_correcting {
    <CorrectionDialog
      car_id={car.id}
      marking={marking}
      all_series={all_series}
      on.close={@is_correcting = false}
    />
  }
  if @is_swapping {
    <SwapDialog
      car={@decision.seen}
      assembly={marking.assembly}
      all_series={all_series}
      on.close={@is_swapping = false}
    />
  }
}
