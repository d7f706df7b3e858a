.scene {
  display: block;
  width: 100%;
  border-radius: 14px;
  user-select: none;
  -webkit-tap-highlight-color: transparent;
  --sky: #bfe3ef; --haze: #f4f3d8; --sun: #fff3b0; --cloud: #fff;
  --hill: #9cc98c; --grass: #8fc46a; --mown: #a6d47c; --blade: #6da74c;
  --leaf: #4c9254; --leaf-light: #6bad60; --gravel: #ecdcb0; --water: #6cbfdc;
}

.weather-noon { --sky: #86cdf2; --haze: #dcf2f7; --grass: #84c25e; --mown: #9fd371 }

.weather-autumn {
  --sky: #cfdfe0; --haze: #fbe9c6; --hill: #cfbb7c; --grass: #b5bb62; --mown: #c7cd77;
  --blade: #939a42; --leaf: #c9662c; --leaf-light: #e59a3c; --gravel: #f6e6c0;
}

.weather-dusk {
  --sky: #8b7bc0; --haze: #ffc596; --sun: #ffe2a0; --cloud: #ffd9cf; --hill: #7f8c86;
  --grass: #679867; --mown: #7cac72; --blade: #4c7d55; --leaf: #3a6256; --leaf-light: #4d7a5f;
  --gravel: #dcc0a0; --water: #7fa6d6;
}

.weather-night {
  --sky: #131c44; --haze: #3b4f86; --sun: #f7f3d9; --cloud: #46568c; --hill: #29465a;
  --grass: #2f5e56; --mown: #3d7262; --blade: #224a46; --leaf: #1a3a42; --leaf-light: #244c4c;
  --gravel: #909aa2; --water: #4177ad;
}
