fn post(x: Int, y: Int) -> Post {
  Post {
    middle: Pixel { x, y },
    area: Area { left: x - 20, top: y - 10, right: x + 20, bottom: y + 10 },
  }
}

fn routes_among(posts: List<Post>, links: List<Link>) -> List<Text> {
  bounds = Area { left: 0, top: 0, right: 400, bottom: 200 }
  routes(Board { posts, bounds, is_upright: false }, links)
    .map(route => route.map(pixel => "{pixel.x},{pixel.y}").join(" "))
}

test "a thread runs straight past a piece, unless it would enter that piece's area" {
  link = Link { from: 0, to: 1 }
  expect routes_among([post(0, 50), post(200, 50), post(60, 61)], [link]) == ["0,50 200,50"]
  expect routes_among([post(0, 50), post(200, 50), post(60, 60)], [link]) == ["0,50 81,49 200,50"]
}
