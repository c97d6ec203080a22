.marked { display: inline-flex; flex-wrap: wrap; align-items: center; gap: 0.15rem 0.4rem }
.orders { display: inline-flex; justify-content: end; gap: 0.4rem }
