// What the player is told before asking anything.
import ./page

pub fn opening(number: Int) -> Text {
  page.prose("""
    THE WITNESS WAS UPSIDE DOWN
    Case {number}

    The Duchess is gone. Forty-one pounds of prize marrow, lifted from her table in the middle of the Little Tumbling fête, and six guests all swearing that they never moved an inch.

    Constable Dock has found one honest witness. His name is Gladstone, he is a tortoise, and he spent the afternoon on his back in the middle of the lawn, rocking. He remembers one glimpse from the end of each rock.

    "He never lies," says the constable. "That's what makes it so difficult. I've taken the alibis down on seed packets, having nothing else. Five of them are true."

    Gladstone finishes a dandelion. "You may ask me what happened," he says.

    (Type a question, such as: what happened first? Type rules to learn how a tortoise works, and help for all that you can do.)
    """)
}

pub const help = """
  Question Gladstone, in your own words or these
    what happened next?             the next spell of rocking (or: next)
    what did you see at 3:10?       one glimpse (or: rock 8, or: spell 3)
    who bumped you?                 how he was spun (or: bump 2)
    what do you mean?               the constable translates (or: explain 8)
  Look around
    packets                         the six alibis (or type a guest's name)
    scuffs                          the marks that his shell left
  Work it out
    face 2 north-east               pencil in where his head was in spell 2
    erase 2                         rub that out again
    notes                           all that you've found out so far
  And
    help, quit
  """
