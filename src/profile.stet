// What a bridge declares about its chat service.
import ./length { Limit, Unit }

pub data Profile {
  limit: Limit,  // the longest message that the service takes
  unit: Unit,
}
