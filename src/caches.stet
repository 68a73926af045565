// The editors' routes for registering and removing the caches that they can have cleared.
import error
import json { Json }
import server/auth
import server/http { Request, Response, SignedIn }
import server/verbs { Verbs }
import ./state { Cache, database, max_caches, Name, Remark, State }

pub fn add_routes(edit router: http.Router<Text>) {
  router.write("POST /caches", register)
  router.write("PUT /caches/:cache", set_instructions)
  router.write("POST /caches/:cache/key", replace_key)
  router.write("DELETE /caches/:cache", remove)
  router.read("GET /caches", list_caches)
}

data NewCache is Json { name: Name, how_to_clear: Remark }
data CacheView is Json { name: Text, how_to_clear: Text }

fn register(editor: SignedIn<Text>, request: Request, new: NewCache) -> Response {
  key = auth.new_token()
  response = database.write(request, editor, (state, _) => {
    if state.caches.find(it => it.name, new.name) is not none {
      fail error.conflict("that name is taken", code: "taken")
    }

    if state.caches.size() >= max_caches {
      fail error.conflict("there are too many caches", code: "too_many_caches")
    }

    cache = Cache { given_name: new.name, how_to_clear: new.how_to_clear, key_hash: key.hash }
    id = new_id(edit state)
    state.caches.insert(id, cache)
    http.json_of(201, new)
  })

  response.with_token("key", key)
}

// An id is saved with every promise, so it's kept short. An older cache's id is its name, and no
// name has a #.
fn new_id(edit state: State) -> Text {
  state.caches_ever_registered += 1
  "#{state.caches_ever_registered}"
}

data CacheSettings is Json { how_to_clear: Remark }

fn set_instructions(
  editor: SignedIn<Text>,
  request: Request,
  cache: Name,
  settings: CacheSettings,
) -> Response {
  database.write(request, editor, (state, _) => {
    id = state.cache_id(cache)
    state.caches.put(id, Cache { ..state.cache(id), how_to_clear: settings.how_to_clear })
    http.json_of(200, CacheView { name: cache, how_to_clear: settings.how_to_clear })
  })
}

fn replace_key(editor: SignedIn<Text>, request: Request, cache: Name) -> Response {
  key = auth.new_token()
  response = database.write(request, editor, (state, _) => {
    id = state.cache_id(cache)
    state.caches.put(id, Cache { ..state.cache(id), key_hash: key.hash })
    http.empty(204)
  })

  response.with_token("key", key)
}

// Its promises stand, since it may still hold those copies. No clearing reaches them any longer.
fn remove(editor: SignedIn<Text>, request: Request, cache: Name) -> Response {
  database.write(request, editor, (state, tx) => {
    tx.allow_when_full()  // Its key may have been stolen.
    remove_named(edit state, cache)
    http.empty(204)
  })
}

fn remove_named(edit state: State, name: Str) {
  claim succeeds == any id: Text { (old state).is_cache_named(id, name) }

  // A cache with that name is gone, and nothing else has changed.
  claim identical(state, State { ..old state, caches: state.caches })
  claim if succeeds {
    any id: Text {
      (old state).is_cache_named(id, name)
        and state.caches.row(id) is none
        and state.caches.differs_only_at(old state.caches, id)
    }
  }

  state.caches.remove(state.cache_id(name))
}

data CacheList is Json { caches: List<CacheView> }

fn list_caches(_: SignedIn<Text>, request: Request) -> CacheList {
  database.read(request, state => {
    rows = state.caches.all_by(it => it.name).to_list()
    CacheList {
      caches: rows.map(((id, cache)) => CacheView {
        name: cache.name(id),
        how_to_clear: cache.how_to_clear,
      }),
    }
  })
}
