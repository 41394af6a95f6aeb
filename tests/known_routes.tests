// Routes on the Earth that were solved with vectors at 60 digits, in Python's mpmath.

import globe { Position }

// `departure` and `arrival` are the headings at the two ends.
pub data KnownRoute { start: Position, end: Position, meters: F64, departure: F64, arrival: F64 }

pub const known_routes: List<KnownRoute> = [
  // Tokyo to San Francisco
  KnownRoute {
    start: Position(35.5494, 139.7798),
    end: Position(37.6213, -122.379),
    meters: 8285651.224340371,
    departure: 54.509752930030345,
    arrival: 123.24135593477156,
  },
  // Sydney to Santiago
  KnownRoute {
    start: Position(-33.9399, 151.1753),
    end: Position(-33.393, -70.7858),
    meters: 11341015.195298782,
    departure: 145.20090405394095,
    arrival: 34.54711174894278,
  },
  // London to New York
  KnownRoute {
    start: Position(51.47, -0.4543),
    end: Position(40.6413, -73.7781),
    meters: 5540018.970166088,
    departure: 287.9431876080866,
    arrival: 231.35252086642546,
  },
  // One step over the date line
  KnownRoute {
    start: Position(60, 179.999999999),
    end: Position(60.000000001, -180),
    meters: 0.00012431987908248558,
    departure: 26.565051176298567,
    arrival: 26.56505117716459,
  },
  // One step from opposite
  KnownRoute {
    start: Position(40, 10),
    end: Position(-40.000000001, -169.999999999),
    meters: 20015114.441895854,
    departure: 217.4537195565812,
    arrival: 322.546280442776,
  },
  // Around the pole, a step from it
  KnownRoute {
    start: Position(89.999999999, 0),
    end: Position(89.999999998, 120),
    meters: 0.000294194529311802,
    departure: 40.893394649130904,
    arrival: 160.8933946491309,
  },
  // Nearly from pole to pole
  KnownRoute {
    start: Position(89.999999999, 30),
    end: Position(-89.999999999, 40),
    meters: 20015114.44181438,
    departure: 175.0,
    arrival: 175.0,
  },
  // From the north pole
  KnownRoute {
    start: Position(90, 0),
    end: Position(10, 70),
    meters: 8895606.418682633,
    departure: 110.0,
    arrival: 180.0,
  },
  // To the south pole
  KnownRoute {
    start: Position(10, 70),
    end: Position(-90, 0),
    meters: 11119508.023353292,
    departure: 180.0,
    arrival: 250.0,
  },
]
