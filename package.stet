stet 55 sha384:26ddffcae810c9e652173bd82c143449b901fbec22662ef3d37be99e9c436ea6b13803723d2f2c6d0cbd96cded67af8a

// All that this program may access.
limits src/main.stet
  may listen on ($HOST or 127.0.0.1):($PORT or 8080)
  may connect to $DATABASE_URL

  // One file says which rows a statement can reach.
  only src/access may use server/tables

  // Quotas, jobs and grants are only written by the store, which puts every change through the rules.
  only src/ledger_store may use src/access.writable_quotas, src/access.writable_jobs, src/access.writable_grants
  only src/ledger_store may use src/access.jobs_to_move, src/access.all_quotas, src/access.owner_of_quota
  only src/grants may use src/ledger.Ledger.grant

  // Only a printer's routes count pages as printed, and no route chooses to expire a job.
  only src/printing may use src/ledger.Ledger.pick_up, src/ledger.Ledger.report
  only src/ledger_rules may use src/ledger.Ledger.expire

  // Only a job's user or their card chooses its printer, and only a recall takes that away.
  only src/jobs, src/taps may use src/ledger.Ledger.release
  only src/taps may use src/access.profile_with, src/access.lock_if_enabled
  only src/queues may use src/ledger.Ledger.recall
  only src/queues, src/taps may use src/ledger_store.lock_and_update_jobs

  // Only a job's user changes its copies.
  only src/jobs may use src/ledger.Ledger.set_copies

  // Each opt-out is kept to the module that needs it.
  only src/access may use http.any_owner, http.owner_for, owned.Whole.shared, members_sql.member_names
  only src/access may use api_keys_sql.by_api_key, db.unchecked
  only src/expiry may use jobs_sql.run_due_as_owner
  only src/printers may use api_keys_sql.device_key_rights, api_keys_sql.revoke_device_keys
  only src/printers, src/users may use idempotency_sql.write
  only src/users may use password_reset.invite_by_hand, members.allowed_by_app
  nobody may use other opt-outs
