// underground --listen HOST:PORT --survey FILE
//
// Tells a phone where it is from the beacons that it hears. Each request is one datagram and gets
// one back, and nothing is kept between requests.
import cli
import io
import net
import serving
import settings
import system
import tasks
import ./place { CorridorId }
import ./service
import ./survey { Survey, SurveyFile }
import ./wire

data Options is cli.Cli {
  listen: net.Address,  // where phones send their requests
  survey: cli.File,     // the walkways and what was heard along them, as JSON
}

data Datagram { sender: net.Peer, bytes: List<u8> }

fn load_survey(file: cli.File) -> Survey { Survey.of(settings.json_file<SurveyFile>(file.path())) }

const max_ids_in_warning = 20

// Shoppers on these corridors can only be placed somewhere else, or not at all.
fn warn_of_unsurveyed(ids: [CorridorId]) {
  if ids.is_empty() { return }
  var named = ids.first_items(max_ids_in_warning).map(id => "{id}")
  if ids.size > max_ids_in_warning { named.push("...") }
  noun = if ids.size == 1 { "corridor" } else { "corridors" }
  list = system.unquoted_line(named.join(", "))
  Log.line("underground: warning: no point heard four beacons on {ids.size} {noun}: {list}")
}

fn next_datagram(socket: net.Socket) -> tasks.Next<Datagram> {
  var bytes = List<u8>()
  match Udp.receive(socket, edit bytes, wire.max_request_size) {
    :ok(_, sender) => :ok(Datagram { sender, bytes })
    :refused | :timed_out => :not_yet
    :closed | :canceled | :malformed => :done
  }
}

// Gives each datagram a task of its own, so that a panic ends only that request. Returns true if it
// was canceled, and false if the socket failed.
fn serve(socket: net.Socket, survey: Survey) -> Bool {
  tasks.workers<Datagram>(
    limits: tasks.request_limits,
    () => next_datagram(socket),
    datagram => {
      // These make what's proved of `respond` true of what the phone is sent.
      claim service.respond called
      claim before service.respond(_, request) { request == datagram.bytes }
      claim Udp.reply.calls.size <= 1
      claim before Udp.reply(_, to, bytes) {
        to == datagram.sender and last service.respond returned some(reply) and bytes == reply
      }

      claim after service.respond(_, _) returned some(_) { Udp.reply called }

      reply = service.respond(survey, datagram.bytes) else return
      _ = Udp.reply(socket, datagram.sender, reply)  // A phone that hears nothing asks again.
    },
  )
  tasks.is_canceled()
}

// The exit code is 2 if the server couldn't start, and 1 if its socket failed later.
fn main() -> u8 {
  options = cli.read<Options>("underground") catch e { return cli.report(e) }
  survey = load_survey(options.survey) catch e {
    return io.report(2, "underground: can't use the survey: {e}")
  }

  warn_of_unsurveyed(survey.unsurveyed)
  _serving = serving.begin()
  socket = net.listen_udp(options.listen.host, options.listen.port) catch e {
    return io.report(2, "underground: {e}")
  }

  Console.line("listening on {options.listen}")
  was_told_to_stop =
    tasks.cancel_when(() => serve(socket, survey), () => { _ = Signal.wait_for_term() })
  if was_told_to_stop { 0 } else { io.report(1, "underground: the socket failed") }
}
