{"cards":[
{"id":1498,"title":"Supper","span":{"from":1498,"to":1498},"school":"","note":"","answers":["right","right"],"last_round":0,"estimate":{"year":1518,"appraisal":1}},
{"id":1600,"title":"Matthew","span":{"from":1600,"to":1600},"school":"Baroque","note":"","answers":["right","right"],"last_round":0,"estimate":{"year":1570,"appraisal":1}},
{"id":1642,"title":"Watch","span":{"from":1642,"to":1642},"school":"Baroque","note":"","answers":["right","right"],"last_round":0,"estimate":{"year":1582,"appraisal":1}},
{"id":1656,"title":"Meninas","span":{"from":1656,"to":1656},"school":"Baroque","note":"","answers":["right","right"],"last_round":0,"estimate":{"year":1576,"appraisal":1}},
{"id":1767,"title":"Swing","span":{"from":1767,"to":1767},"school":"","note":"","answers":["right","right"],"last_round":0,"estimate":{"year":1767,"appraisal":1}}
],"is_invented":false,"level":1,"rounds":0,"outcomes":[],"stage":{"appraising":{"lines":[
{"card":{"id":1767,"title":"Swing","span":{"from":1767,"to":1767},"school":"","note":"","answers":["right","right"],"last_round":0,"estimate":{"year":1767,"appraisal":1}},"claimed":1767,"reply":{"typed":""}},
{"card":{"id":1498,"title":"Supper","span":{"from":1498,"to":1498},"school":"","note":"","answers":["right","right"],"last_round":0,"estimate":{"year":1518,"appraisal":1}},"claimed":1498,"reply":{"typed":""}},
{"card":{"id":1642,"title":"Watch","span":{"from":1642,"to":1642},"school":"Baroque","note":"","answers":["right","right"],"last_round":0,"estimate":{"year":1582,"appraisal":1}},"claimed":1582,"reply":{"typed":"1640"}},
{"card":{"id":1656,"title":"Meninas","span":{"from":1656,"to":1656},"school":"Baroque","note":"","answers":["right","right"],"last_round":0,"estimate":{"year":1576,"appraisal":1}},"claimed":1576,"reply":"accepted"},
{"card":{"id":1600,"title":"Matthew","span":{"from":1600,"to":1600},"school":"Baroque","note":"","answers":["right","right"],"last_round":0,"estimate":{"year":1570,"appraisal":1}},"claimed":1570,"reply":{"typed":""}}]}},"next_id":1768}
