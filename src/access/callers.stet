// Who is calling: signing in, and the two kinds of caller that a handler can take.
part of access

// Whom a request signed in as. The admin's token is a setting, and so has no stored hash.
pub type Bearer { account_id: Int, token_hash: [u8; 32]? }

pub type Router = http.Router<Bearer>

// Someone in payroll, who may reach everyone's rows. The library's name for such a caller is
// `http.Staff`. In our own names, "staff" only ever means a supervisor's employees.
pub check Payroll { caller: http.Staff<Bearer> }

pub Payroll is verbs.Caller<Bearer> {
  checks = ["current token"]
  fn admit(take by: http.Staff<Bearer>, _given: (), edit tx: Tx) -> Payroll {
    by.id.must_have_token(edit tx)
    Payroll { caller: by }
  }
}

// Anyone who's signed in, whether or not they're in payroll.
pub check User { caller: SignedIn<Bearer>, payroll: Payroll?, supervised_ids: List<Int> }

pub User is verbs.Caller<Bearer> {
  checks = ["current token"]
  fn admit(take by: http.MaybeStaff<Bearer>, _given: (), edit tx: Tx) -> User {
    by.caller.id.must_have_token(edit tx)
    supervised_ids = tx.all<Int>(
      "select department_id from {supervisors()} where account_id = {by.caller.id.account_id}"
    )
    payroll = if take by.staff is some(caller) { some(Payroll { caller }) } else { none }
    User { caller: take by.caller, payroll, supervised_ids }
  }
}

// A token can be revoked or replaced after `sign_in`, while its request is still arriving. So it's
// looked up again in the handler's own transaction.
fn Bearer.must_have_token(self, edit tx: Tx) {
  hash = @token_hash else return
  _ = tx.one<Int>(
    "select id from {all_accounts()} where id = {@account_id} and token_hash = {hash}"
  ) else fail error.new(401, code: "token_ended")
}

pub fn account_id(user: User) -> Int { user.caller.id.account_id }
pub fn payroll_id(payroll: Payroll) -> Int { payroll.caller.id.account_id }

fn User.is_payroll(self) -> Bool { @payroll is not none }

// Returns every row of a table, whoever owns it.
fn Payroll.all_of<T: sql.Named, K>(
  self,
  whole: owned.Whole<T, K>,
) -> sql.Writable<T, sql.Everyone> {
  whole.for_staff(@caller)
}

// In order of rank, since the library knows a role by its number. Supervising isn't a role, since
// it's granted for one department at a time.
pub type Role = employee | payroll
pub Role is Json
pub Role is Row

// The first migration adds this account, which is in payroll.
const admin_id = 1

data TokenOwner is Row { id: Int, role: Role }

// The admin's token is a setting. Every other is stored, as its hash.
pub fn sign_in(request: http.SignInRequest, admin_token: keys.Key) -> auth.SignIn<Bearer> {
  proof = auth.verify_key("ADMIN_TOKEN", request.bearer(), admin_token) catch e {
    return auth.key_unavailable(e)
  }

  if proof is not none {
    admin = Bearer { account_id: admin_id, token_hash: none }
    return auth.by_proof_lookup_with_id(proof, _ => :found(admin, Int(Role.payroll)), id_text)
  }

  auth.by_hash_with_id(request.bearer(), hash => {
    owner = Accounts.whole().find_by_token<TokenOwner>("token_hash", hash) else return :unknown
    :found(Bearer { account_id: owner.id, token_hash: hash }, Int(owner.role))
  }, id_text)
}

// The library knows whose rows and idempotency keys are whose by this.
fn id_text(bearer: Bearer) -> Text { "{bearer.account_id}" }
