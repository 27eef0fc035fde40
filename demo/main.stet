// Twenty minutes on a volcano, heard over a link that carries 1,200 bytes a minute (160 bits a
// second), where the raw samples would take 24,000.
import tremor { Marking, Post, Station, WindowId }
import ./volcano

const link_bytes_a_minute = 1200
const radio_packet_bytes = 255

type Motion = calm | tremor | quake

table motion_in(minute: Int) -> Motion {
  3 or 4 => :tremor
  6      => :quake
  else   => :calm
}

// What the observers ask for, and when.
table wanted_in(minute: Int) -> u32? {
  7    => 6
  12   => 3
  18   => 1
  else => none
}

fn ground_motion(minute: Int) -> List<i32> {
  match motion_in(minute) {
    :calm => volcano.calm(minute)
    :tremor => volcano.tremor(minute)
    :quake => volcano.quake(minute)
  }
}

fn window(minute: u32) -> WindowId { WindowId { sensor: 1, minute } }

// Spends a minute of the link. Returns the windows that the post heard more of.
fn transmit(edit station: Station, edit post: Post) -> List<WindowId> {
  var left = link_bytes_a_minute, heard = List<WindowId>()
  while station.next_packet(min(left, radio_packet_bytes)) is some(packet) {
    left -= packet.size
    match post.receive(packet) {
      :piece(id) => heard.push_unique(id)
      :not_held(id) => Console.print("          minute {id.minute} is no longer held")
      :marking(id, marking, _) => Console.print("          minute {id.minute} is held as {marking}")
    }
  }

  heard
}

// How like the ground's motion the post's trace is.
fn likeness(post: Post, id: WindowId) -> Text {
  original = ground_motion(id.minute)
  match post.trace(id) {
    none => "nothing yet"
    some(:rough(samples)) => "{volcano.fidelity(original, samples).to_fixed(0)} dB"
    some(:exact(samples)) => if samples == original { "exact" } else { "WRONG" }
  }
}

fn main() {
  var station = Station.new(store_bytes: 32_000, rough_bytes: 240), post = Post.new()
  Console.print("minute  motion  bands  bytes  rough  evicted  refined")
  for minute in 1..=20 {
    id = window(u32(minute))
    motion = motion_in(minute)
    marking: Marking = if motion == :quake { :event } else { :unmarked }
    receipt = station.record(id, ground_motion(minute), marking)

    if wanted_in(minute) is some(wanted) and post.request(window(wanted)) is some(request) {
      Console.print("          an observer asks for minute {wanted}")
      station.receive(request)
    }

    refined = transmit(edit station, edit post).filter(heard => heard != id)
    columns: List<Text> = [
      "{minute}".pad_start(6),
      motion.name.pad_end(6),
      "{receipt.band_count}".pad_start(5),
      "{receipt.exact_bytes}".pad_start(5),
      likeness(post, id),
      receipt.evicted.map(each => "{each.minute}").join(" ").pad_start(7),
      refined.map(each => "minute {each.minute}: {likeness(post, each)}").join(", "),
    ]

    Console.print(columns.join("  ").trim_end())
  }
}
