// The tables. The tests check every statement in the program against them.
import server/db
import server/db_rules
import server/idempotency_sql

pub type Migrations {}

// At startup the server runs any of these that it hasn't run before. To change a table, add a step
// at the end, and never edit one that has run.
pub Migrations is db.Schema {
  steps = [
    db.app_id("995d32ca2a1d7f5b"),
    idempotency_sql.create_table,
    db.step("create_team", "create table team (id bigserial primary key, name text not null)"),
    db.step(
      "create_member",
      """
        create table member (
          id bigserial primary key,
          team_id bigint not null references team,
          name text not null,
          role text not null check (role in ('dancer', 'captain', 'choreographer')),
          token_hash bytea unique,
          unique (team_id, id))
        """,
    ),
    db.step(
      "create_routine",
      """
        create table routine (
          id bigserial primary key,
          team_id bigint not null references team,
          name text not null,
          tempo integer not null check (tempo > 0),
          min_spacing integer not null check (min_spacing > 0),
          top_speed integer not null check (top_speed > 0),
          version bigint not null default 0,
          unique (team_id, id))
        """,
    ),
    db.step(
      "create_position",
      """
        create table dancer_position (
          team_id bigint not null,
          routine_id bigint not null,
          dancer_id bigint not null,
          count integer not null,
          x integer not null,
          y integer not null,
          primary key (team_id, routine_id, dancer_id, count),
          foreign key (team_id, routine_id) references routine (team_id, id),
          foreign key (team_id, dancer_id) references member (team_id, id))
        """,
    ),
    db.step(
      "create_revision",
      """
        create table revision (
          id bigserial primary key,
          team_id bigint not null,
          routine_id bigint not null,
          note text not null,
          changes jsonb not null,
          status text not null default 'pending'
            check (status in ('pending', 'approved', 'declined', 'withdrawn')),
          proposed_by bigint not null,
          proposed_at timestamptz not null default now(),
          unique (team_id, id),
          foreign key (team_id, routine_id) references routine (team_id, id),
          foreign key (team_id, proposed_by) references member (team_id, id));
        create index revision_by_routine on revision (team_id, routine_id, id)
        """,
    ),
    db.step(
      "decide_revisions",
      """
        alter table revision
          add decided_by bigint,
          add decided_at timestamptz,
          add foreign key (team_id, decided_by) references member (team_id, id),
          add constraint decided_by_someone check ((status = 'pending') = (decided_by is null))
        """,
    ),

    // What's approved is what was proposed, and a decision is final.
    db_rules.on_update(
      "revision_is_decided_once",
      "revision",
      "old.status = 'pending' and new.changes = old.changes",
    ),
    db.step(
      "create_routine_version",
      """
        create table routine_version (
          team_id bigint not null,
          routine_id bigint not null,
          version bigint not null,
          made_by bigint not null,
          made_at timestamptz not null default now(),
          revision_id bigint,
          tempo integer not null,
          min_spacing integer not null,
          top_speed integer not null,
          changes jsonb not null,
          primary key (team_id, routine_id, version),
          constraint revision_is_applied_once unique (team_id, revision_id),
          foreign key (team_id, routine_id) references routine (team_id, id),
          foreign key (team_id, made_by) references member (team_id, id),
          foreign key (team_id, revision_id) references revision (team_id, id))
        """,
    ),

    // The approval and the new version are committed together, or neither is.
    db_rules.always(
      "revision_is_applied_if_approved",
      "revision",
      """
        (status = 'approved') = exists (
          select 1 from routine_version
          where team_id = revision.team_id and revision_id = revision.id)
        """,
    ),
    db.step(
      "index_pending_revisions",
      "create index revision_pending on revision (team_id, routine_id, id) where status = 'pending'",
    ),

    // The history only grows, and an approval's version has that revision's routine and changes.
    // Older builds keep these rules too.
    db_rules.on_update("version_is_never_edited", "routine_version", "false").ignorable(),
    db_rules.on_delete("version_is_never_deleted", "routine_version", "false").ignorable(),
    db_rules.on_insert(
      "version_is_what_was_proposed",
      "routine_version",
      """
        new.revision_id is null or exists (
          select 1 from revision
          where team_id = new.team_id and id = new.revision_id
            and routine_id = new.routine_id and changes = new.changes)
        """,
    ).ignorable(),

    // The ids of the members whom a token comes from. Those issued before this come from nobody.
    db.step(
      "add_token_sources",
      "alter table member add token_sources bigint[] not null default array[]::bigint[]",
    ),

    // A conflicts.Baseline, which is null for a revision that was proposed before this.
    db.step("add_revision_baseline", "alter table revision add baseline jsonb"),
    db_rules.on_update(
      "baseline_is_never_edited",
      "revision",
      "new.baseline is not distinct from old.baseline",
    ).ignorable(),

    // The revisions that a version approved as part of a plan. One that's approved alone is still
    // its version's revision_id, so stored versions and older builds keep the rules below.
    db.step(
      "create_adopted_revision",
      """
        create table adopted_revision (
          team_id bigint not null,
          routine_id bigint not null,
          version bigint not null,
          revision_id bigint not null,
          constraint revision_is_adopted_once primary key (team_id, revision_id),
          foreign key (team_id, routine_id, version) references routine_version,
          foreign key (team_id, revision_id) references revision (team_id, id));
        create index adopted_by_version on adopted_revision (team_id, routine_id, version)
        """,
    ).ignorable(),
    db_rules.always(
      "revision_has_one_version_if_approved",
      "revision",
      """
        (status = 'approved')::int = (
          select count(*) from routine_version
          where team_id = revision.team_id and revision_id = revision.id
        ) + (
          select count(*) from adopted_revision
          where team_id = revision.team_id and revision_id = revision.id)
        """,
    ).ignorable(),
    db_rules.drop("revision_is_applied_if_approved").ignorable(),
    db_rules.on_update("adoption_is_never_edited", "adopted_revision", "false").ignorable(),
    db_rules.on_insert(
      "adoption_is_in_own_routine",
      "adopted_revision",
      """
        exists (
          select 1 from revision
          where team_id = new.team_id and id = new.revision_id and routine_id = new.routine_id)
        """,
    ).ignorable(),
    db_rules.always(
      "version_has_all_that_it_adopted",
      "routine_version",
      """
        not exists (
          select jsonb_array_elements(revision.changes)
          from adopted_revision adopted
          join revision on revision.team_id = adopted.team_id and revision.id = adopted.revision_id
          where adopted.team_id = routine_version.team_id
            and adopted.routine_id = routine_version.routine_id
            and adopted.version = routine_version.version
          except select jsonb_array_elements(routine_version.changes))
        """,
    ).ignorable(),
  ]
}
