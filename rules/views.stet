// What a view has to show.

part of callchain

// Whether a view has all of a chain's calls, in order, and says who has each.
spec fn shows(view: [CallView], chain: Chain) -> Bool {
  view.size == chain.calls.size and every at, call in chain.calls {
    view[at].id == call.id
      and view[at].object == call.object
      and view[at].caller == call.caller
      and match view[at].server {
        :queued => call.server is :queued
        :pool_thread(thread) => call.server is :pooled(member) and member.thread == thread
        :callback(thread) => call.server is :called_back(member) and member.thread == thread
        :dead => call.server is :dead
      }
  }
}

// A chain is as old as its first call.
spec fn is_oldest_first(views: [List<CallView>]) -> Bool {
  every j in 0..views.size {
    views[j].size > 0 and every i in 0..j { views[i].size > 0 and views[i][0].id <= views[j][0].id }
  }
}

// Whether these are views of the requests that a call queued for `first` waits for, and no others.
spec fn Core.shows_awaited(self, views: [List<CallView>], first: ProcessId) -> Bool {
  (every chain: ChainId {
    if @is_awaited(chain, first) {
      any view in views { @is_view_of(view, chain) }
    }
  })
    and every view in views {
      any chain: ChainId { @is_awaited(chain, first) and @is_view_of(view, chain) }
    }
}

spec fn Core.is_view_of(self, view: [CallView], id: ChainId) -> Bool {
  @chains.get(Int(id)) is some(chain) and shows(view, chain)
}
