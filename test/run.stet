// Tries the built server on real sockets and files.
import exec
import unix
import ./harness { sign_up, start, start_trip, Trip }

fn main() {
  var server = start(shows_log: true)
  api = sign_up("ann")
  trip = start_trip(api)

  // The trip is really on the disk.
  _ = exec.stop(server, :kill, 0s)
  server = start(shows_log: true)
  if api.get_json<Trip>("/trips/{trip.id}") != trip { panic("the trip is lost") }

  // On Windows, :term is a kill.
  stopped = exec.stop(server, :term, 10s)
  if stopped is not :exited(0) and Process.system() is not :windows {
    panic("the server didn't stop cleanly")
  }
}
