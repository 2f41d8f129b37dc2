// These show whole lists. reposting.tests compares the lists of generated debates with the model's.

fn list_of(text: Str) -> Text {
  read = debate.read(text)
  write(read, Outcome.of(read), none)
}

test "a list says what each part of a circle waits on" {
  input = """
    proposal move: Move
    point damp: The warehouse is damp.
      challenges move
      challenges survey
    point survey: The survey found it dry.
      challenges damp
    """
  listed = """
    Proposals
    unresolved  move: waits on damp

    Points
    unresolved  damp: waits on survey
    unresolved  survey: waits on damp

    Connections
    unresolved  damp -> move: waits on damp
    unresolved  damp -> survey: waits on damp
    unresolved  survey -> damp: waits on survey

    """
  expect list_of(input) == listed
}

test "a list names a bracket one way, however it was written" {
  input = """
    proposal move: Move
    point rent: It costs less.
      supports move with lease
    point lease: We can end our lease.
      supports move with rent
    point heating: Heating would eat the saving.
      challenges rent + lease -> move
    point grant: A grant pays for the heating.
      challenges heating -> lease + rent -> move
    """
  listed = """
    Proposals
    standing    move

    Points
    standing    grant
    standing    heating
    standing    lease
    standing    rent

    Connections
    standing    lease + rent -> move
    answered    heating -> lease + rent -> move: answered by grant
    standing    grant -> heating -> lease + rent -> move

    """
  expect list_of(input) == listed
}

test "a list names two of many answers, and what falls with them" {
  input = """
    proposal move: Move
    point rent: It costs less.
      supports move with lease
    point lease: We can end our lease.
    point notice: We missed the date for notice.
      challenges lease
    point fee: There is a fee.
      challenges lease
    point deposit: We would lose the deposit.
      challenges lease
    point clause: It has no break clause.
      challenges lease
    """
  listed = """
    Proposals
    answered    move: none of its reasons holds

    Points
    standing    clause
    standing    deposit
    standing    fee
    answered    lease: answered by clause, deposit and 2 others
    standing    notice
    standing    rent

    Connections
    standing    clause -> lease
    standing    deposit -> lease
    standing    fee -> lease
    answered    lease + rent -> move: falls with lease
    standing    notice -> lease

    """
  expect list_of(input) == listed
}
