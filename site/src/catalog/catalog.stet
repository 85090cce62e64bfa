// The screen with the wholesaler's own rooms, hotel by hotel.
import icons { Icon }
import ../parts/picture { Picture }
import ../rules/desk { Room }
import ../rules/facts { Facts }
import ../rules/terms { Aspect }
import ../state
import ./editing

pub view Catalog() {
  live hotels = state.desk.hotels()

  <section class="screen">
    <header>
      <hgroup>
        <h2>"Catalog"</h2>
        <p>"The rooms that you sell, and what each one promises a guest."</p>
      </hgroup>
      <button class="primary" on.click={editing.add("")}>
        <Icon name={icons.plus}/>"Add a room"
      </button>
    </header>
    if @hotels.is_empty() {
      <p class="empty">"The catalog is empty. Add the first room that you sell."</p>
    }
    for hotel in @hotels {
      <h3>{hotel}</h3>
      <ul>
        for room in state.desk.rooms if room.hotel == hotel { <RoomCard room={room}/> }
        <li>
          <button class="plain add" on.click={editing.add(hotel)}>
            <Icon name={icons.plus}/>"Add a room at {hotel}"
          </button>
        </li>
      </ul>
    }
  </section>
}

view RoomCard(room: Room) {
  sources = state.reviews.count(review => review.is_sold_as(room.id))

  <li class="room">
    <Picture facts={Facts { terms: room.promises }} label={room.name}/>
    <h4>{room.name}</h4>
    <p class="promises">
      for aspect in Aspect.all {
        if terms.term_for(room.promises, aspect) is some(term) {
          <span data-aspect={aspect.name}>{term.label}</span>
        }
      }
    </p>
    <footer>
      <small>"{sources.with_noun("offer", "offers")} mapped"</small>
      <button
        class="small"
        aria-label="Change {room.name} at {room.hotel}"
        on.click={editing.change(room)}
      >
        "Change"
      </button>
    </footer>
  </li>
}
