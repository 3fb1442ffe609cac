// The steps that come before and between the trays.
import ../parts/drawings { BaggedBottle }
import ../parts/words
import ../rules/evening { Evening }
import ./prompt { Next, Prompt }

pub view Bagging(night: Evening) {
  <Prompt eyebrow="Before the guests arrive" title="Bag the bottles">
    <p>
      "Write each wine's code on its bag. If a wine has several bottles, number them too. Each glass will carry its wine's code, so have a marker or print the tags below."
    </p>
    <ul class="bags">
      for flight in night.flights key flight.entries[0].code {
        for wine, entry in flight.entries {
          <li>
            <BaggedBottle number={entry.code} wine={wine} class="bag"/>
            <span class="sr-only bag-code">{entry.code}</span>
            <strong class="bag-name">{entry.wine.name}</strong>
            // Two wines may share a name, and from here on only the bag says which is which.
            <small class="muted">{entry.wine.note}</small>
            <small>{words.facts(entry.stocked())}</small>
          </li>
        }
      }
    </ul>
    <Next records={:bagged}>"The bottles are bagged"</Next>
  </Prompt>
}

pub view Washing(night: Evening) {
  used = night.setup.glasses - night.clean_glasses

  <Prompt
    eyebrow={words.flight_title(night.closed, night.flights[night.closed].is_sweet)}
    title="Collect and wash {words.glasses(used)}"
  >
    <p>
      "You have {night.clean_glasses} clean, which isn't enough for what comes next. Let the guests finish their notes, and take off the old tags."
    </p>
    <Next records={:washed}>"The glasses are clean"</Next>
  </Prompt>
}

pub view Closing(night: Evening) {
  flight = night.flights[night.closed]
  is_lost = flight.available().is_empty()

  <Prompt
    eyebrow={words.flight_title(night.closed, flight.is_sweet)}
    title={if is_lost { "This flight has no wine left" } else { "Every glass is out" }}
  >
    if not is_lost {
      <p>
        "Ask whether any glass seemed faulty. Once the flight is closed, its wines can't be poured again."
      </p>
    }
    <Next records={:closed_flight}>"Close flight {night.closed + 1}"</Next>
  </Prompt>
}
