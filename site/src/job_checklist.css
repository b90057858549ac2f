.mark { display: flex; align-items: center; gap: .4rem; margin: 0; font-size: .875rem; font-weight: 600 }
