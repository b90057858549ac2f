.mark { display: flex; align-items: center; gap: .4rem; font-size: .875rem; font-weight: 600 }
