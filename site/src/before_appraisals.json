{"cards":[
{"id":1498,"title":"Supper","span":{"from":1498,"to":1498},"school":"","note":"","answers":["right","right"],"last_round":0},
{"id":1528,"title":"Deposition","span":{"from":1528,"to":1528},"school":"Mannerism","note":"","answers":[{"missed":{"direction":"late","years":114,"passed":1642,"also_passed":[1600]}}],"last_round":1},
{"id":1535,"title":"Neck","span":{"from":1535,"to":1535},"school":"Mannerism","note":"","answers":[{"missed":{"direction":"late","years":107,"passed":1642,"also_passed":[1600]}}],"last_round":1},
{"id":1545,"title":"Venus","span":{"from":1545,"to":1545},"school":"Mannerism","note":"","answers":[{"missed":{"direction":"late","years":97,"passed":1642,"also_passed":[1600]}}],"last_round":1},
{"id":1600,"title":"Matthew","span":{"from":1600,"to":1600},"school":"Baroque","note":"","answers":["right","right","doubted"],"last_round":1},
{"id":1642,"title":"Watch","span":{"from":1642,"to":1642},"school":"Baroque","note":"","answers":["right","right","doubted"],"last_round":1},
{"id":1767,"title":"Swing","span":{"from":1767,"to":1767},"school":"","note":"","answers":["right","right"],"last_round":0}
],"is_invented":false,"level":1,"rounds":1,"outcomes":[{"round":1,"mistakes":2,"gap":42}],"stage":{"placing":{"purpose":{"rebuild":"Mannerism"},"row":[
{"card":{"id":1498,"title":"Supper","span":{"from":1498,"to":1498},"school":"","note":"","answers":["right","right"],"last_round":0},"is_pinned":true},
{"card":{"id":1535,"title":"Neck","span":{"from":1535,"to":1535},"school":"Mannerism","note":"","answers":[{"missed":{"direction":"late","years":107,"passed":1642,"also_passed":[1600]}}],"last_round":1},"is_pinned":false},
{"card":{"id":1767,"title":"Swing","span":{"from":1767,"to":1767},"school":"","note":"","answers":["right","right"],"last_round":0},"is_pinned":true}],"hand":[
{"id":1600,"title":"Matthew","span":{"from":1600,"to":1600},"school":"Baroque","note":"","answers":["right","right","doubted"],"last_round":1},
{"id":1545,"title":"Venus","span":{"from":1545,"to":1545},"school":"Mannerism","note":"","answers":[{"missed":{"direction":"late","years":97,"passed":1642,"also_passed":[1600]}}],"last_round":1},
{"id":1528,"title":"Deposition","span":{"from":1528,"to":1528},"school":"Mannerism","note":"","answers":[{"missed":{"direction":"late","years":114,"passed":1642,"also_passed":[1600]}}],"last_round":1}]}},"next_id":1}
