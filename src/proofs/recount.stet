// Why counting player by player, and day by day, gives a dashboard's answers.
part of recount

pub proof fn deliveries_are_countable(delivered: [Delivery], played: [Event], noise: Noise) {
  require is_delivery_of(delivered, played, noise)
  require is_player_by_player(played) and are_possible(played) and have_own_ids(played)
  claim is_countable(delivered)

  promises.repeats_are_the_copies(delivered, played, noise)
  prove delivered[..played.size].count(line => line.label is not :duplicate) == played.size
  prove delivered[played.size..].count(line => line.label is not :duplicate) == 0
  prove events_of(delivered[..played.size]) == played
}
