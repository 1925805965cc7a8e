// Sends the replies that have many lines, which are a table's messages and the list of pins.
import serving
import server/listener

// A long reply is written out a piece at a time, as the client reads it, so that a slow reader
// holds little memory.
pub trait LongReply {
  // Returns the piece that begins with this row. The one at row 0 has the reply's first line too.
  pure piece_from(self, row: Size) -> Piece
}

// `next_row` is none in a reply's last piece.
pub data Piece { text: Text, next_row: Size? }

// This is 1 while part of a reply may be unsent. Unlike a variable, it outlasts a stopped task.
const partway = serving.Note.new(:connection)

// Returns whether anything else that's sent on this connection would land inside a long reply.
pub fn is_partway() -> Bool { partway.get() != 0 }

pub fn send(edit connection: listener.Connection, reply: any LongReply) {
  // The pieces are sent in turn, from the first to the last.
  claim before send_piece(_, _, row) {
    if send_piece called { last send_piece returned some(row) } else { row == 0 }
  }

  claim if succeeds { last send_piece returned none }
  claim never uses listener.Connection.send except [send_piece]

  partway.set(1)
  var next_row: Size? = 0
  while next_row is some(row) {
    invariant if send_piece called { last send_piece returned next_row } else { next_row == 0 }

    next_row = send_piece(edit connection, reply, row)
  }

  connection.flush()  // A task that's stopped loses what it has held back.
  partway.set(0)
}

fn send_piece(edit connection: listener.Connection, reply: any LongReply, row: Size) -> Size? {
  // The connection is given that piece once, and nothing else.
  claim before listener.Connection.send(_, bytes) {
    listener.Connection.send never called and bytes == reply.piece_from(row).text
  }

  claim if succeeds {
    listener.Connection.send called and result == reply.piece_from(row).next_row
  }

  piece = reply.piece_from(row)
  connection.send(piece.text)
  piece.next_row
}
