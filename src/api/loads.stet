// The routes for the load board.
import json { Json }
import time { Timestamp }
import server/http { Anyone, Request }
import server/verbs { Verbs }
import ../game/clock { stamp }
import ../game/freight
import ../state { database }
import ./views { LoadView }

pub fn add_routes(edit router: http.Router<Text>) { router.read("GET /loads", show_board) }

data BoardView is Json { now: Timestamp, loads: List<LoadView> }

fn show_board(_: Anyone, request: Request) -> BoardView {
  database.read(request, state => {
    game = state.game()
    loads = freight.open_loads(game.luck, game.minute)
    BoardView { now: stamp(game.minute), loads: loads.map(load => LoadView(load)) }
  })
}
