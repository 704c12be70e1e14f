// How much one member may store. Nobody else can remove what they add. Each limit is only tested
// when something is added, so a member who is over it can still edit and remove.
part of state

const most_cars = 200
const most_swaps_of_a_car = 50
const most_questions = 500
const most_posts_in_a_question = 200
const most_posts = 3_000

fn has_room_for_cars(before: State, after: State) -> Bool {
  after.cars.all_new_values(
    before.cars,
    car => car.owner,
    owner => after.cars.count_by(it => it.owner, owner) <= most_cars,
  )
}

fn has_room_for_swaps(before: State, after: State) -> Bool {
  after.cars.all_changes(before.cars, (_, was, now) => {
    car = now else return true
    earlier_count = was.map(earlier => contents(earlier).swaps.size) else 0
    contents(car).swaps.size <= max(most_swaps_of_a_car, earlier_count)
  })
}

fn has_room_for_questions(before: State, after: State) -> Bool {
  after.questions.all_new_values(
    before.questions,
    question => question.owner,
    asker => after.questions.count_by(it => it.asker, asker) <= most_questions,
  )
}

fn has_room_in_question(before: State, after: State) -> Bool {
  after.posts.all_changes(before.posts, (key, _, now) => {
    post = now else return true
    is_always_allowed(post) or after.posts.count_under(key.0) <= most_posts_in_a_question
  })
}

fn has_room_for_posts(before: State, after: State) -> Bool {
  after.posts.all_changes(before.posts, (_, _, now) => {
    post = now else return true
    is_always_allowed(post) or after.posts.count_by(it => it.asker, post.owner) <= most_posts
  })
}

// An expert can always reply. An asker can always close a question, after which a change to their
// car's numbers no longer posts in it.
fn is_always_allowed(post: Private<Post>) -> Bool {
  contents(post).signed.by != post.owner or contents(post).event is :closed
}
