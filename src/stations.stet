// The line's stations, and the route that cloth takes through them:
//
//     bodies:   shoulder - neck \
//                                join - side - hem - check
//     sleeves:             cuff /

pub type Station = shoulder | neck | cuff | join | side | hem | check
