// The server's routes.
import server/backend
import server/http
import ./account
import ./account_mail
import ./advice
import ./answers
import ./cars
import ./desk
import ./feedback
import ./filing
import ./fitting_cars
import ./library
import ./notices
import ./offers
import ./overlaps
import ./parts
import ./people
import ./questions
import ./register
import ./replies
import ./reset
import ./reviews
import ./series
import ./state { database }
import ./swaps
import ./threads

pub fn config() -> http.Config {
  http.Config {
    logged_params: ["id"],  // The log shows each mutation's id, so it mustn't be a secret.
  }
}

// A file's add_routes serves its queries and mutations.
pub fn add(edit router: backend.Router) {
  account.add_routes(edit router)
  advice.add_routes(edit router)
  answers.add_routes(edit router)
  cars.add_routes(edit router)
  desk.add_routes(edit router)
  feedback.add_routes(edit router)
  filing.add_routes(edit router)
  fitting_cars.add_routes(edit router)
  library.add_routes(edit router)
  offers.add_routes(edit router)
  overlaps.add_routes(edit router)
  parts.add_routes(edit router)
  people.add_routes(edit router)
  questions.add_routes(edit router)
  register.add_routes(edit router)
  replies.add_routes(edit router)
  reset.add_routes(edit router)
  reviews.add_routes(edit router)
  series.add_routes(edit router)
  swaps.add_routes(edit router)
  threads.add_routes(edit router)
  backend.add_sign_out(edit router, database)
  router.background(() => account_mail.send_links(database))
  router.background(() => notices.send_all())
}

// Says who sent each request.
pub fn identify(request: backend.Credentials) -> backend.Identity {
  backend.identify(request, database.members())
}
